.disputes { display: grid; gap: 0.9rem; padding: 1rem }

.dispute-tally { display: grid; grid-template-columns: 1fr auto; align-items: center; gap: 0.4rem }
.dispute-tally h2 { font-size: 1.1rem }

.tally { display: grid; grid-column: 1 / -1; grid-template-columns: repeat(auto-fit, minmax(5.5rem, 1fr)); gap: 0.4rem; margin: 0 }
.tally dt { font-size: 0.75rem; color: var(--muted-foreground) }
.tally dd { margin: 0; font-weight: 600; overflow-wrap: anywhere }

.settlements { margin: 0; padding: 0; list-style: none }
.settlements:not(:has(li)) { display: none }
.settlements li { display: grid; grid-template-columns: 1fr auto; align-items: start; padding-block: 0.5rem; border-top: 1px solid var(--rule) }
.settlements li:last-child { padding-bottom: 0 }
.settlements b { font-size: 0.9rem; font-weight: 600 }
.settlements small { display: block }
.note { font-style: italic }
