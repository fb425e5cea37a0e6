.question {
  margin-block: 0.5rem;
  font-size: clamp(1.15rem, 4.4vw, 2rem);
  text-align: center;
}

.question :global(.math) { line-height: 1.4; }

form {
  display: grid;
  gap: 0.8rem;
  width: 100%;
  max-width: 49rem;
  margin-inline: auto;
}

.answer {
  display: flex;
  gap: 0.7rem;
  align-items: center;
  font-size: 1.5rem;
}

.copy { margin-inline-end: auto; }

.feedback {
  display: grid;
  gap: 0.8rem;
}

/* On a phone, the keypad and the buttons make two tidy columns. */
@media (max-width: 40rem) {
  form .actions {
    display: grid;
    grid-template-columns: minmax(0, 1fr) auto;
  }

  form .ghost { order: 1; }
}
