.cards {
  display: grid;
  grid-template-columns: repeat(auto-fill, minmax(min(26rem, 100%), 1fr));
  gap: 1rem;
  margin: 0 0 1rem;
  padding: 0;
  list-style: none;
}

.cards li { break-inside: avoid }

.keep { --tone: var(--pay) }
.watch { --tone: var(--split) }
.replace { --tone: var(--repeat) }

.comparison p { display: flex; justify-content: space-between; margin-block: 0.6rem 0.15rem }
.gap { font: 700 1.3rem var(--font-heading); color: var(--tone) }

.meter { display: flex; height: 0.9rem; overflow: hidden; border-radius: 3px; background: var(--desk) }
.meter span { print-color-adjust: exact }
.paid { background: var(--tone) }
.owed { background: repeating-linear-gradient(135deg, var(--tone) 0 3px, transparent 3px 6px) }
.price { background: var(--muted-foreground) }
