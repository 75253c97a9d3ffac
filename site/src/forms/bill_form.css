.visit { display: grid; grid-template-columns: 7rem 1fr; align-items: end; gap: 0.75rem }
.visit small { padding-bottom: 0.5rem }

.namesakes { padding: 0.8rem; border: 1px solid var(--split); border-radius: var(--radius) }

/* A float takes the legend off the border, where it looks broken once it wraps. */
.namesakes legend { float: inline-start; margin: 0 }

.line { display: grid; gap: 0.6rem; padding: 0.8rem; border-radius: var(--radius); background: var(--desk) }
.part { display: grid; grid-template-columns: 1fr auto auto; align-items: end; gap: 0.5rem }

.running-total { text-align: end }
.running-total output { display: block; font: 700 1.5rem/1.4 var(--font-heading) }
