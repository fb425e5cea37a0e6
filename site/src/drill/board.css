button {
  position: absolute;
  inset: 0;
  display: grid;
  place-items: center;
  width: 100%;
  min-width: 0;
  height: 100%;
  min-height: 0;
  padding: 0;
  border-radius: 0.22em;
  color: inherit;
  font: inherit;
  cursor: pointer;
  transition: background-color 0.12s, box-shadow 0.12s;
}

.use {
  cursor: grab;
  touch-action: none;
}

.use:hover { background: color-mix(in srgb, var(--highlight) 45%, transparent); }
.use[aria-pressed="true"] { background: var(--highlight); }

.binder {
  width: calc(100% - 0.05em);
  background: color-mix(in srgb, var(--hue) 9%, transparent);
}

.rail {
  --hue: var(--hue-free);
  border: 1.5px dashed color-mix(in srgb, var(--hue) 55%, transparent);
  color: var(--hue);
}

.rail span {
  font: 500 max(0.8rem, 0.28em) var(--font-sans);
  letter-spacing: 0.14em;
  text-transform: uppercase;
}

.binder:hover, .rail:hover, .aimed-at {
  background: color-mix(in srgb, var(--hue) 20%, transparent);
}

.aimed-at { box-shadow: 0 0 0 2px var(--hue); }

/* The digit that chooses a binder from the keyboard. */
.key {
  position: absolute;
  top: calc(100% + 0.3rem);
  font: 500 0.75rem/1 var(--font-sans);
}

@media (hover: none), (max-width: 40rem) {
  .key { display: none; }
}

.loose path {
  fill: none;
  stroke: var(--foreground);
  stroke-width: 0.04;
  stroke-linecap: round;
}

.loose circle { fill: var(--foreground); }
