.desk {
  display: grid;
  grid-template-columns: 18rem minmax(0, 1fr);
  align-items: start;
  align-content: start;
  gap: 1.5rem;
  width: 100%;
  max-width: 96rem;
  margin-inline: auto;
  padding: 1.25rem 1.5rem 2rem;
}

.waiting { display: grid; gap: 0.75rem }
.waiting header { display: flex; align-items: center; justify-content: space-between }
.waiting h2 { font-size: 1.2rem }
.waiting ol { display: grid; gap: 0.4rem; margin: 0; padding: 0; list-style: none }

.at-stake {
  padding: 0.8rem 0.9rem;
  border-radius: var(--radius);
  font-size: 0.85rem;
  color: #d9ebe3;
  background: #14483d;
}

.at-stake strong { display: block; font: 700 1.8rem/1.15 var(--font-heading); color: #fff }

.ticket {
  display: grid;
  grid-template-columns: 1fr auto;
  align-items: center;
  justify-items: start;
  padding: 0.6rem 0.85rem;
  border: 1px solid var(--rule);
  border-radius: var(--radius);
  color: inherit;
  text-decoration: none;
}

.ticket strong, .ticket small { grid-column: 1 / -1 }
.ticket small { margin-bottom: 0.35rem; color: var(--muted-foreground) }
.ticket:hover, .ticket[aria-current] { background: var(--paper) }
.ticket[aria-current] { border-color: var(--pay); box-shadow: inset 0 0 0 1px var(--pay) }

@media (width < 56rem) {
  .desk { grid-template-columns: minmax(0, 1fr); gap: 1rem; padding: 1rem }
  .at-stake strong { display: inline; font-size: 1.1rem }
  .waiting ol { grid-auto-flow: column; grid-auto-columns: 16rem; overflow-x: auto }
}

@media print {
  .desk { display: block }
  .waiting { display: none }
}
