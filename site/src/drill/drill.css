#round {
  outline: none;
  scroll-margin-top: 1rem;
}

header, .steps, .steps li, .options {
  display: flex;
  gap: 0.5rem 1rem;
  align-items: center;
}

header {
  flex-wrap: wrap;
  font-size: 0.9rem;
}

.options {
  gap: 0.5rem;
  margin-inline-start: auto;
}

.options label { font-weight: 400; }

.steps {
  margin: 0;
  padding: 0;
  color: var(--muted-foreground);
  list-style: none;
  counter-reset: step;
}

.steps li {
  gap: 0.4rem;
  margin: 0;
}

.steps li::before {
  display: grid;
  place-items: center;
  width: 1.4rem;
  height: 1.4rem;
  border: 1px solid currentcolor;
  border-radius: 50%;
  font-size: 0.75rem;
  content: counter(step);
  counter-increment: step;
}

.steps li[aria-current] {
  color: var(--foreground);
  font-weight: 600;
}

.steps li[aria-current]::before {
  color: var(--card);
  background: var(--foreground);
}

@media (max-width: 48rem) {
  .badge { order: 1; }
}

@media (max-width: 26rem) {
  .steps { gap: 0.4rem; }
  .steps li:not([aria-current]) { gap: 0; font-size: 0; }
}
