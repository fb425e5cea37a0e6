/* The prompts lie on top of each other, so this is as tall as the tallest. */
.prompts {
  display: grid;
  grid-template-columns: minmax(0, 1fr);
  align-items: center;
}

.prompts > :global(*) { grid-area: 1 / 1; }

.unseen { visibility: hidden; }
