.term-field {
  width: 100%;
  height: auto;
  padding: 0.45rem 0.8rem;
  font-family: var(--font-math);
  font-size: 1.5rem;
  font-style: italic;
  word-spacing: 0.1em;
}

.keypad {
  display: grid;
  grid-template-columns: repeat(8, minmax(0, 2.4rem));
  gap: 0.35rem;
}

.keypad button {
  min-width: 0;
  padding: 0;
  font-family: var(--font-math);
  font-size: 1.2rem;
}

/* On a smaller screen, eight keys in a row would be too narrow to press. */
@media (max-width: 60rem) {
  .keypad { grid-template-columns: repeat(4, minmax(0, 2.8rem)); }
}
