.diagram {
  display: grid;
  grid-template-columns: fit-content(40%) minmax(2rem, 1fr) 50%;
  overflow-wrap: anywhere;
}

.before,
.after {
  display: grid;
  grid-auto-rows: 1fr;
}

.before > div,
.after > div {
  display: grid;
  align-content: center;
  padding-block: 0.3rem;
}

.before > div {
  justify-items: end;
}

.after > div {
  justify-items: start;
  gap: 0.15rem;
}

/* A bracket takes in a name and its conditions, since the wire comes to their middle. */
.after > div:has(small) {
  margin-block: 0.3rem;
  padding: 0 0 0 0.5rem;
  border-left: 2px solid var(--ring);
  border-radius: 3px;
}

small {
  color: var(--muted-foreground);
  line-height: 1.25;
}

.wires {
  position: relative;
}

svg {
  position: absolute;
  width: 100%;
  height: 100%;
}

path {
  fill: none;
  stroke: var(--ring);
  stroke-width: 2;
  vector-effect: non-scaling-stroke;
}

.faint {
  opacity: 0.45;
  stroke-dasharray: 3 5;
}
