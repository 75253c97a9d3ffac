.visit { display: grid; grid-template-columns: 7rem 1fr; align-items: end; gap: 0.75rem }
.visit small { padding-bottom: 0.5rem }

.namesakes { padding: 0.8rem; border: 1px solid var(--split); border-radius: var(--radius) }
.namesakes legend { margin: 0; padding-inline: 0.3rem }

.line { display: grid; gap: 0.6rem; padding: 0.8rem; border-radius: var(--radius); background: var(--desk) }
.part { display: grid; grid-template-columns: 1fr auto auto; align-items: end; gap: 0.5rem }

.running-total { text-align: end }
.running-total output { display: block; font: 700 1.5rem/1.4 var(--font-heading) }
