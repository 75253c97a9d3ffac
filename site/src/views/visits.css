.visits { margin: 0.4rem 0 0; padding: 0; list-style: none }

.visits li {
  display: grid;
  grid-template-columns: 1fr auto minmax(4.5rem, auto);
  align-items: center;
  gap: 0 0.6rem;
  padding-block: 0.45rem;
  border-top: 1px solid var(--rule);
}

.visits a { font-weight: 600 }
.visits a[aria-current] { color: inherit; text-decoration: none }
.visits small { grid-area: 2 / 1 / 3 / -1; color: var(--muted-foreground) }
.visits .number { text-align: end }

.outcome { display: inline-flex; gap: 0.25rem }
