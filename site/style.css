@import "stet/look";

@palette { color: #2f4b9e; gray: warm; buttons: ink }

:root {
  --font-math: "STIX Two Text", "Times New Roman", "Liberation Serif", serif;
  --font-heading: var(--font-math);
  --font-size: 16px;
  --card: light-dark(#fff, #211f1c);
  --paper: light-dark(#f6f2e9, #171614);
  --highlight: light-dark(#ffe9a3, #5a4a14);
  --right: light-dark(#1d7044, #6fd39c);
  --wrong: light-dark(#c22f2a, #ff8c82);
  --hue-free: light-dark(#6b655b, #b3ac9f);
}

/* Each binder has a color. None is red, which is kept for mistakes. */
[data-hue="0"] { --hue: light-dark(#2456c9, #86adff); }
[data-hue="1"] { --hue: light-dark(#0a7a6c, #4fd1bd); }
[data-hue="2"] { --hue: light-dark(#8a3ec4, #d0a0f7); }
[data-hue="3"] { --hue: light-dark(#946200, #e8b94f); }
[data-hue="4"] { --hue: light-dark(#4c7a12, #a7d468); }
[data-hue="free"] { --hue: var(--hue-free); }
[data-hue="plain"] { --hue: var(--foreground); }
[data-hue="faint"] { --hue: var(--muted-foreground); }

html, body { background: var(--paper); }

/* Grids and their gaps do all the spacing. */
h2, h3, p { margin: 0; }
hgroup p { margin-top: 0.25rem; }
h2 { font-family: var(--font-heading); }

main {
  display: grid;
  grid-template-columns: minmax(0, 1fr);
  gap: 1.1rem;
  max-width: 66rem;
  margin-inline: auto;
  padding: 1.5rem clamp(0.6rem, 3vw, 2rem) 3rem;
}

.masthead {
  display: flex;
  flex-wrap: wrap;
  gap: 0.5rem 2rem;
  align-items: end;
  justify-content: space-between;
}

.masthead h1 {
  font-size: clamp(1.7rem, 5vw, 2.2rem);
  font-weight: 500;
  letter-spacing: -0.01em;
}

.panel {
  display: grid;
  grid-template-columns: minmax(0, 1fr);
  gap: 1rem;
  align-content: start;
  padding: clamp(0.8rem, 2.5vw, 1.5rem);
  border: 1px solid var(--border);
  border-radius: 14px;
  background: var(--card);
}

.screen {
  display: grid;
  grid-template-columns: minmax(0, 1fr);
  gap: 1.5rem;
  padding: 0;
}

/* A formula moves to the next line whole, and breaks only if it's wider than that. */
.math {
  display: inline-block;
  font-family: var(--font-math);
  font-size: 1.18em;
  line-height: 1.15;
  word-spacing: 0.1em;
}

/* What both steps of a round are made of. */

/* Scrolling is rounded to a whole pixel, which could otherwise leave a sliver out of view. */
#round [id] { scroll-margin: 0.5px; }

.prompt { text-align: center; }

.prompt h2 {
  font-size: clamp(1.35rem, 4vw, 1.85rem);
  font-weight: 500;
}

.prompt h2 .math { font-size: 1em; }
.prompt .all-right { color: var(--right); }

.stage { --term-size: 3.4rem; }

.actions {
  display: flex;
  flex-wrap: wrap;
  gap: 0.6rem;
  align-items: center;
  justify-content: end;
}

.key-hints {
  display: flex;
  gap: 1.1rem;
  margin-inline-end: auto;
  color: var(--muted-foreground);
  font-size: 0.85rem;
}

.key-hints > span {
  display: flex;
  gap: 0.3rem;
  align-items: center;
}

@media (hover: none), (max-width: 40rem) {
  .key-hints { display: none; }
  .actions .count { margin-inline-end: auto; }
}

.fault { color: var(--wrong); }

/* Pictures of terms, side by side where there's room. */

.figures {
  display: grid;
  grid-template-columns: repeat(auto-fit, minmax(min(100%, 24rem), 1fr));
  gap: 0.8rem;
  --term-size: 2rem;
}

.figures figure {
  display: grid;
  grid-template-columns: minmax(0, 1fr);
  gap: 0.5rem;
  align-content: space-between;
  margin: 0;
  padding: 0.8rem 0.9rem;
  border: 1px solid var(--border);
  border-radius: 10px;
}

.figures h3 {
  color: var(--foreground);
  font: 600 0.95rem/1.5 var(--font-sans);
}

.figures figcaption p {
  color: var(--muted-foreground);
  font-size: 0.92rem;
}
