.invoice { display: grid; gap: 0.75rem }
.invoice > header { display: flex; align-items: end; justify-content: space-between; gap: 1rem }
.invoice h2, .total { font: 700 1.35rem/1.2 var(--font-heading) }
.total { white-space: nowrap }

.facts { display: flex; flex-wrap: wrap; gap: 0.4rem 1.5rem; margin: 0 }
.facts dt { font-size: 0.75rem; color: var(--muted-foreground) }
.facts dd { margin: 0 }

.charges { margin: 0; padding: 0; border-top: 2px solid var(--foreground); list-style: none }

.charges li {
  display: grid;
  grid-template-columns: 1fr auto;
  align-items: center;
  gap: 0.1rem 0.75rem;
  margin: 0;
  padding-block: 0.5rem;
  border-bottom: 1px solid var(--rule);
}

.item, .amount { font-weight: 600 }
.cover { display: flex; align-items: center; gap: 0.3rem; color: var(--muted-foreground) }
.covered .cover { color: var(--materials) }
