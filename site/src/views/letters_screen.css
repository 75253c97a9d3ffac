.open-letter { display: grid; grid-template-columns: minmax(0, 48rem) 16rem; align-items: start; gap: 1.5rem }
.outdated, .chase { grid-column: 1 / -1 }
.tools { display: grid; gap: 0.6rem }
.tools button { width: 100% }
.tools hr { width: 100%; margin-block: 0.3rem; border-color: var(--rule) }

.letter { display: grid; gap: 0.8rem; padding: 2.5rem 3.5rem 3rem; font: 1.05rem/1.45 var(--font-heading) }

.letter header {
  display: flex;
  flex-wrap: wrap;
  align-items: baseline;
  justify-content: space-between;
  margin-bottom: 0.5rem;
  padding-bottom: 0.5rem;
  border-bottom: 3px double var(--pay);
}

.letter header b { font-size: 1.5rem; color: var(--pay) }
.letter h1 { font-size: 1.15rem; letter-spacing: 0 }
.letter p { white-space: pre-line }
.letter ul { margin: 0; padding: 0; border-top: 1px solid var(--rule); list-style: none }

.letter li {
  display: grid;
  grid-template-columns: 1fr auto;
  column-gap: 1rem;
  padding-block: 0.45rem;
  border-bottom: 1px solid var(--rule);
  break-inside: avoid;
}

.letter li span { grid-column: 1 / -1; font-size: 0.95rem }

@media screen and (width < 72rem) {
  .open-letter { grid-template-columns: minmax(0, 1fr) }
  .letter { padding: 1.5rem }
}

@media print {
  .open-letter { display: block }
  .tools, .outdated, .chase { display: none }
  .letter { border: 0; background: none; box-shadow: none }
}
