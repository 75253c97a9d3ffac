.editor { width: min(50rem, 100vw - 2rem); max-width: none }
.editor form { max-width: none }

.editor :global(.fields) {
  display: grid;
  grid-template-columns: repeat(auto-fit, minmax(10rem, 1fr));
  align-items: end;
  gap: 0.75rem;
}

.term { display: grid; grid-template-columns: 4rem 1fr; align-items: end; gap: 0.3rem }
.term label { grid-template-columns: 4rem; white-space: nowrap }

/* A combobox adds an empty row to its label, whose gap would lift it above its neighbors. */
.name { row-gap: 0 }
.name :global(input) { margin-top: calc(var(--spacing) * 1.5) }
