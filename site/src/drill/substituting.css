.question {
  margin-block: 0.5rem;
  font-size: clamp(1.15rem, 4.4vw, 2rem);
  text-align: center;
  word-spacing: 0.12em;
}

.question :global(.math) {
  display: inline-block;
  line-height: 1.4;
  white-space: normal;
}

form {
  display: grid;
  gap: 0.8rem;
  width: 100%;
  max-width: 44rem;
  margin-inline: auto;
}

.answer {
  display: flex;
  gap: 0.7rem;
  align-items: center;
  font-size: 1.5rem;
}

.copy { margin-inline-end: auto; }

.feedback {
  display: grid;
  gap: 0.8rem;
}
