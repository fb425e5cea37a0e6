.frame {
  container-type: inline-size;
  width: 100%;
  overflow-x: auto;
}

.sheet {
  position: relative;
  margin-inline: auto;
  font-family: var(--font-math);
  font-size: clamp(1.05rem, 99cqw / var(--ems), var(--term-size, 2.4rem));
  line-height: 1;
  user-select: none;
}

svg {
  position: absolute;
  inset: 0;
  width: 100%;
  height: 100%;
  pointer-events: none;
}

.cell {
  position: absolute;
  display: grid;
  place-items: center;
  border-radius: 0.22em;
  color: var(--hue);
  white-space: nowrap;
}

.cell[data-mark="wrong"] {
  color: var(--wrong);
  background: color-mix(in srgb, var(--wrong) 13%, transparent);
  box-shadow: inset 0 0 0 0.035em var(--wrong);
}

.cell[data-mark="lit"] {
  background: var(--highlight);
}

.cell[data-mark="lit"][data-hue="free"] { color: var(--foreground); }

.scope {
  fill: color-mix(in srgb, var(--hue) 8%, transparent);
  stroke: color-mix(in srgb, var(--hue) 35%, transparent);
  stroke-width: 0.02;
}

.rail {
  stroke: var(--hue-free);
  stroke-width: 0.04;
  stroke-dasharray: 0 0.16;
  stroke-linecap: round;
}

.rail-label {
  position: absolute;
  left: 0.2em;
  translate: 0 0.2rem;
}

.rail-label span {
  display: block;
  color: var(--hue-free);
  font: 500 0.66rem/1.2 var(--font-sans);
  letter-spacing: 0.12em;
  text-transform: uppercase;
}

.wire {
  fill: none;
  stroke: var(--hue);
  stroke-width: 0.05;
  stroke-linecap: round;
}

.wire.wrong { --hue: var(--wrong); }
.wire.wrong path { stroke-dasharray: 0.1 0.12; }
.wire polygon { fill: var(--hue); stroke: none; }
.wire circle { fill: var(--card); }

@media (prefers-reduced-motion: no-preference) {
  .wire, .scope { animation: appear 0.25s ease-out; }
}

@keyframes appear {
  from { opacity: 0; }
}
