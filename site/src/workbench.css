.fields {
  display: grid;
  grid-template-columns: minmax(0, 5fr) minmax(0, 1.2fr) minmax(0, 3fr);
  gap: 0.8rem;
}

.field {
  display: grid;
  gap: 0.45rem;
  align-content: start;
}

.result {
  margin-inline-end: auto;
  font-size: 1.1rem;
}

@media (max-width: 48rem) {
  .fields { grid-template-columns: minmax(0, 1fr) minmax(0, 3fr); }
  .field:first-child { grid-column: 1 / -1; }
}
