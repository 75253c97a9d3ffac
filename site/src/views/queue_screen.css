.at-stake {
  padding: 0.8rem 0.9rem;
  border-radius: var(--radius);
  font-size: 0.85rem;
  color: #d9ebe3;
  background: #14483d;
}

.at-stake strong { display: block; font: 700 1.8rem/1.15 var(--font-heading); color: #fff }

.duplicate {
  display: flex;
  grid-column: 1 / -1;
  align-items: center;
  gap: 0.3rem;
  margin-top: 0.35rem;
  font-size: 0.8rem;
  font-weight: 600;
  color: var(--split);
}

@media (width < 56rem) {
  .at-stake strong { display: inline; font-size: 1.1rem }
}
