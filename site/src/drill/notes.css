.note {
  display: grid;
  grid-template-columns: auto 1fr;
  gap: 0.1rem 0.6rem;
  align-items: center;
  padding: 0.7rem 0.9rem;
  border-radius: 10px;
  color: var(--wrong);
  background: color-mix(in srgb, var(--wrong) 7%, transparent);
}

h3 {
  color: inherit;
  font: 600 1rem var(--font-sans);
}

p {
  grid-column: 2;
  color: var(--foreground);
}
