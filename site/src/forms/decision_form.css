.decision { display: grid; gap: 0.75rem; max-width: none }
.decision > * { margin: 0 }
.decision > button { width: 100%; min-height: 2.6rem }
.decision textarea { min-height: 2.3rem }
.decision > .readers { margin-top: -0.5rem }

.verdicts { display: grid; grid-template-columns: repeat(3, 1fr); gap: 0.4rem }

.verdicts label {
  display: flex;
  align-items: center;
  justify-content: center;
  gap: 0.45rem;
  padding: 0.45rem;
  border: 1px solid var(--rule);
  border-radius: var(--radius);
  font-weight: 600;
  cursor: pointer;
}

.verdicts input { margin: 0 }
.verdicts input:checked { border-color: var(--tone); background-color: var(--tone) }

.verdicts label:has(:checked) {
  border-color: var(--tone);
  color: var(--tone);
  background: color-mix(in srgb, var(--tone) 8%, transparent);
}

.dispute { display: flex; align-items: center; gap: 0.3rem; font-size: 0.78rem; white-space: nowrap }
.dispute :global(input) { width: 5.5rem; min-height: 1.9rem; padding: 0 0.4rem; text-align: end }
