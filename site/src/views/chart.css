.chart {
  --label: 3.75rem;
  --standing: 8.25rem;
  /* Timeline.percent puts the day four fifths of the way along each rail. */
  --day: calc(var(--label) + (100% - var(--label) - var(--standing)) * 0.8);
  position: relative;
  isolation: isolate;
}

.chart::before {
  content: "";
  position: absolute;
  inset: 0.5rem auto 0 calc(var(--day) - 0.5px);
  z-index: -1;
  border-left: 1px dashed var(--muted-foreground);
}

.axis { position: relative; height: 1.6rem; padding-left: var(--label); color: var(--muted-foreground) }
.axis small { font-size: 0.72rem }

.flag {
  position: absolute;
  left: var(--day);
  translate: -50%;
  padding: 0.1rem 0.55rem;
  border-radius: 1rem;
  font-size: 0.72rem;
  font-weight: 600;
  white-space: nowrap;
  color: var(--paper);
  background: var(--foreground);
}

.lane { padding-block: 0.5rem; border-top: 1px solid var(--rule) }
.lane h3 { font-size: 0.9rem }
.lane h3 small { font-weight: 400; color: var(--repeat) }
.lane h3, .work { width: fit-content; background: var(--paper) }

.work { margin-top: 0.25rem; font-size: 0.78rem; color: var(--muted-foreground) }
.work b { font-weight: 600; color: var(--foreground) }

.track {
  display: grid;
  grid-template-columns: var(--label) 1fr var(--standing);
  font-size: 0.72rem;
  line-height: 1rem;
  color: var(--muted-foreground);
}

.materials { --cost: var(--materials) }
.labor { --cost: var(--labor) }
.rail { position: relative }
.standing { text-align: end; white-space: nowrap }

.bar { position: absolute; inset-block: 0.25rem; border-radius: 1rem; background: var(--cost); opacity: 0.3 }
.bar, .flag { print-color-adjust: exact }
.runs-on { border-radius: 1rem 0 0 1rem; mask: linear-gradient(to left, transparent, #000 1rem) }

.in-force { font-weight: 600; color: var(--cost) }
.in-force .bar { opacity: 1 }

/* A dot marks each guarantee that reaches the line. */
.in-force .rail::after {
  content: "";
  position: absolute;
  inset: 50% auto auto 80%;
  width: 0.8rem;
  height: 0.8rem;
  box-sizing: border-box;
  translate: -50% -50%;
  border: 2.5px solid var(--cost);
  border-radius: 50%;
  background: var(--paper);
}

@media (width < 30rem) {
  .axis small { display: none }
}
