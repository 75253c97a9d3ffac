.invoice { display: grid; gap: 0.75rem }
.invoice > header { display: flex; align-items: end; justify-content: space-between; gap: 1rem }
.invoice h2, .total { font: 700 1.35rem/1.2 var(--font-heading) }
.total { white-space: nowrap }

.facts { display: flex; flex-wrap: wrap; gap: 0.4rem 1.5rem; margin: 0 }
.facts dt { font-size: 0.75rem; color: var(--muted-foreground) }
.facts dd { margin: 0 }

.charges { margin: 0; padding: 0; border-top: 2px solid var(--foreground); list-style: none }

.charges li {
  display: grid;
  grid-template-columns: 1fr auto;
  align-items: center;
  gap: 0.1rem 0.75rem;
  margin: 0;
  padding-block: 0.5rem;
  border-bottom: 1px solid var(--rule);
}

.item, .amount { font-weight: 600 }
.amount { justify-self: end }
.cover { display: flex; align-items: center; gap: 0.3rem; color: var(--muted-foreground) }
.covered .cover { color: var(--materials) }

.paid { color: var(--pay) }
.disputed { color: var(--repeat) }

.divide { height: 0.5rem; overflow: hidden; border-radius: 1rem; background: var(--repeat) }
.divide span { display: block; height: 100%; background: var(--pay); transition: width 0.25s }

.balance dl { display: grid; grid-template-columns: repeat(3, 1fr); gap: 0; margin: 0.5rem 0 0 }
.balance dl > div { position: relative; text-align: center }
.balance dt { font-size: 0.75rem; color: var(--muted-foreground) }
.balance dd { margin: 0; font: 700 1.2rem/1.2 var(--font-heading) }
.balance dl > div::before { position: absolute; bottom: 0; left: -0.3em; color: var(--muted-foreground) }
.balance .disputed::before { content: "+" }
.balance .sum::before { content: "=" }

.reason { font-style: italic; white-space: pre-line }

.stamp {
  justify-self: center;
  margin-block: 0.75rem;
  padding: 0.3rem 1.2rem;
  border: 5px double var(--tone);
  border-radius: 0.5rem;
  rotate: -5deg;
  font: 800 1.5rem/1.2 var(--font-sans);
  letter-spacing: 0.14em;
  text-align: center;
  text-transform: uppercase;
  color: var(--tone);
}

.stamp small { display: block; font-size: 0.7rem; color: inherit }

@media (prefers-reduced-motion: no-preference) {
  .stamp { animation: stamp 0.2s ease-in }
}

@keyframes stamp {
  from { scale: 1.8; opacity: 0 }
}
