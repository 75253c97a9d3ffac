@import "stet/look";

@palette { color: #14594a; gray: warm }

:root {
  --radius: 6px;
  --font-heading: "Iowan Old Style", "Palatino Linotype", Charter, Georgia, "Liberation Serif", serif;
  --desk: light-dark(#f4f0e6, #171815);
  --paper: light-dark(#fffefa, #22231f);
  --background: var(--paper);
  --rule: light-dark(#e0dacb, #3a3b35);
  --pay: light-dark(#17664f, #72d0ae);
  --split: light-dark(#8a5300, #edb65c);
  --repeat: light-dark(#ad2f22, #ff9486);
  --materials: light-dark(#24609e, #82b6ee);
  --labor: light-dark(#8a4c9e, #d3a2e4);
}

@media screen {
  body { background: var(--desk) }
}

.shell > header { padding-inline: max(1.5rem, 50vw - 46.5rem); background: var(--paper); border-color: var(--rule) }
.brand { font-family: var(--font-heading); font-size: 1.2rem; line-height: 1; color: var(--pay) }

@media (width < 64rem) {
  .shell > header { padding-inline: 1rem }
}

/* On a tablet, the six links fit the bar only without their icons. */
@media (48rem < width < 68rem) {
  .shell > header nav svg { display: none }
  .brand { font-size: 0.95rem }
}

h1 { font-size: 1.9rem; line-height: 1.15 }
h2 { font-family: var(--font-heading); font-size: 1.25rem; line-height: 1.3 }
h1, h2, h3, p, li { margin-block: 0; overflow-wrap: anywhere }

/* The look's plain buttons are nearly the color of the desk, so they get an edge. */
main :is(button, .button):not(.primary, .ghost, .paper *) {
  border: 1px solid var(--rule);
  background: var(--paper);
}

main :is(button, .button):not(.primary, .ghost, .paper *):hover { border-color: var(--pay) }

.stats { margin: 0 }
.stats > div { padding-top: 0; border: 0 }
.row-link { font-weight: 600; color: var(--pay) }

/* Each verdict has one color, wherever it shows. What isn't a verdict borrows them by a tone. */
.verdict-pay, .tone-good { --tone: var(--pay) }
.verdict-split, .tone-caution { --tone: var(--split) }
.verdict-repeat, .tone-bad { --tone: var(--repeat) }

.tag {
  padding: 0.1rem 0.5rem;
  border-radius: 1rem;
  font-size: 0.75rem;
  font-weight: 600;
  white-space: nowrap;
  color: var(--tone, var(--muted-foreground));
  background: color-mix(in srgb, currentColor 11%, transparent);
}

.paper {
  padding: 1.25rem;
  border: 1px solid var(--rule);
  border-radius: var(--radius);
  background: var(--paper);
  box-shadow: 0 1px 2px #0000000d, 0 8px 20px -14px #00000040;
}

.eyebrow {
  font: 600 0.7rem/1.5 var(--font-sans);
  letter-spacing: 0.08em;
  text-transform: uppercase;
  color: var(--muted-foreground);
}

.side-by-side {
  display: grid;
  grid-template-columns: repeat(auto-fit, minmax(min(24rem, 100%), 1fr));
  align-items: start;
  gap: 1rem;
}

/* A desk has a tray of tickets down one side, and the open one beside it. */
.desk {
  display: grid;
  grid-template-columns: 18rem minmax(0, 1fr);
  align-items: start;
  align-content: start;
  gap: 1.5rem;
  width: 100%;
  max-width: 96rem;
  margin-inline: auto;
  padding: 1.25rem 1.5rem 2rem;
}

.tray { display: grid; gap: 0.75rem }
.tray header { display: flex; align-items: center; justify-content: space-between }
.tray h2 { font-size: 1.2rem }
.tray ol { display: grid; gap: 0.4rem; margin: 0; padding: 0; list-style: none }

.ticket {
  display: grid;
  grid-template-columns: 1fr auto;
  align-items: center;
  justify-items: start;
  padding: 0.6rem 0.85rem;
  border: 1px solid var(--rule);
  border-radius: var(--radius);
  color: inherit;
  text-decoration: none;
  outline-offset: -2px;
}

.ticket strong, .ticket small { grid-column: 1 / -1 }
.ticket small { margin-bottom: 0.35rem; color: var(--muted-foreground) }
.ticket:hover, .ticket[aria-current] { background: var(--paper) }
.ticket[aria-current] { border-color: var(--pay); box-shadow: inset 0 0 0 1px var(--pay) }

@media screen and (width >= 56rem) {
  .tray ol { max-height: max(36rem, 100dvh - 14rem); overflow-y: auto }
}

@media screen and (width < 56rem) {
  .desk { grid-template-columns: minmax(0, 1fr); gap: 1rem; padding: 1rem }
  .tray ol { grid-auto-flow: column; grid-auto-columns: 16rem; overflow-x: auto }
}

@media print {
  .desk { display: block }
  .tray { display: none }
}

/* A report is a screen that's read from top to bottom. */
.report {
  display: grid;
  grid-template-columns: minmax(0, 1fr);
  align-content: start;
  gap: 1rem;
  width: 100%;
  max-width: 80rem;
  margin-inline: auto;
  padding: 1.5rem clamp(1rem, 3vw, 1.5rem) 2rem;
}

.report > header { display: flex; flex-wrap: wrap; align-items: start; justify-content: space-between; gap: 0.75rem }

@media print {
  .tools { display: none }
}
