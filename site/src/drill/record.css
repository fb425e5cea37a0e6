.record {
  display: grid;
  gap: 0.8rem;
}

header {
  display: flex;
  flex-wrap: wrap;
  gap: 0.5rem;
  align-items: end;
  justify-content: space-between;
}

h2 {
  font-size: 1.55rem;
  font-weight: 500;
}

.cards {
  display: grid;
  grid-template-columns: repeat(2, minmax(0, 1fr));
  gap: 0.8rem;
}

@media (max-width: 40rem) {
  .cards { grid-template-columns: minmax(0, 1fr); }
}

article.panel {
  grid-template-rows: auto 1fr auto auto;
  gap: 0.4rem;
  padding: 1rem;
  font-size: 0.92rem;
}

article.owed { border-color: var(--wrong); }
article.owed .standing { color: var(--wrong); }

h3 { font: 600 1rem var(--font-sans); }

.example {
  --term-size: 1.55rem;
  padding-block: 0.3rem;
}

footer {
  display: flex;
  gap: 0.5rem;
  align-items: center;
  justify-content: space-between;
  min-height: 3.4rem;
  padding-top: 0.6rem;
  border-top: 1px solid var(--border);
}

.standing { font-weight: 500; }

.marks {
  display: flex;
  gap: 3px;
  margin: 0;
  padding: 0;
  list-style: none;
}

.marks li {
  display: grid;
  place-items: center;
  width: 1rem;
  height: 1rem;
  margin: 0.2rem 0 0;
  border-radius: 50%;
  color: var(--card);
  background: var(--right);
}

.marks li[data-mark="slip"] { background: var(--wrong); }
.marks li :global(svg) { width: 0.7rem; height: 0.7rem; stroke-width: 3.5; }
