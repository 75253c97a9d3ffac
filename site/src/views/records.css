.choices { display: grid; grid-template-columns: 1fr 1fr; gap: 0.5rem }

.strip {
  padding: 0.4rem 1rem;
  border-bottom: 1px solid var(--rule);
  font-size: 0.82rem;
  text-align: center;
  background: color-mix(in srgb, var(--pay) 10%, var(--paper));
}

.strip button { font-size: inherit }
.strip[role="alert"] { color: var(--paper); background: var(--repeat) }
