.review { display: grid; gap: 0.9rem }
.review > header { display: flex; flex-wrap: wrap; align-items: start; justify-content: space-between; gap: 0.5rem }

.banner {
  display: flex;
  flex-wrap: wrap;
  align-items: center;
  gap: 0.6rem 0.9rem;
  padding: 0.7rem 1rem;
  border: 1px solid color-mix(in srgb, var(--tone) 30%, transparent);
  border-radius: var(--radius);
  background: color-mix(in srgb, var(--tone) 8%, var(--paper));
}

.banner > div { flex: 1 1 14rem }
.banner > :global(svg) { width: 1.6rem; height: 1.6rem; color: var(--tone) }
.banner h2 { font-size: 1.2rem; color: var(--tone) }

.recurrences { display: grid; gap: 0.25rem; margin: 0; padding: 0; list-style: none }
.recurrences:not(:has(li)) { display: none }
.recurrences li { white-space: normal }

.lookalikes { display: grid; gap: 0.4rem }
.lookalikes ul { display: grid; gap: 0.25rem; margin: 0; padding: 0; list-style: none }

.trace h2 { margin-bottom: 0.6rem }
