.at-stake {
  padding: 0.8rem 0.9rem;
  border-radius: var(--radius);
  font-size: 0.85rem;
  color: #d9ebe3;
  background: #14483d;
}

.at-stake strong { display: block; font: 700 1.8rem/1.15 var(--font-heading); color: #fff }

@media (width < 56rem) {
  .at-stake strong { display: inline; font-size: 1.1rem }
}
