.shift {
  display: grid;
  gap: 1.5rem;
}

header {
  display: flex;
  align-items: center;
  gap: 1rem;
}

h1 {
  font-size: 1.4rem;
  white-space: nowrap;
}

h1 small {
  color: var(--muted-foreground);
  font-family: var(--font-sans);
  font-size: 0.95rem;
  font-weight: 400;
  letter-spacing: 0;
}

.punches {
  display: flex;
  flex: 1;
  flex-wrap: wrap;
  gap: 0.25rem;
}

.punches span {
  width: 0.7rem;
  height: 0.7rem;
  border-radius: 50%;
  background: var(--tone);
}

.sides {
  display: grid;
  grid-template-columns: minmax(0, 1fr) minmax(0, 1fr);
  align-items: start;
  gap: 1rem 2.5rem;
}

.countdown {
  display: flex;
  align-items: center;
  gap: 0.4rem;
  color: var(--habit);
}

.countdown b {
  width: 2.2rem;
  font-variant-numeric: tabular-nums;
}

.fuse {
  flex: 1;
  height: 0.5rem;
  overflow: hidden;
  border-radius: 1rem;
  background: var(--accent);
}

.fuse div {
  height: 100%;
  background: currentColor;
  transition: width 0.3s;
}

.feedback {
  display: grid;
  gap: 1.1rem;
  overflow-wrap: anywhere;
}

.feedback h2 {
  color: var(--tone);
  font-family: var(--font-heading);
  font-size: clamp(1.5rem, 3vw, 2rem);
}

.feedback :global(.diagram) {
  max-width: 26rem;
  padding: 0.7rem 1rem;
  border: 1px solid var(--border);
  border-radius: 12px;
  background: var(--card);
}

.explanation {
  font-size: 1.1rem;
}

.feedback button,
.paused button {
  justify-self: start;
  height: 2.6rem;
  padding-inline: 1.2rem;
}

.paused {
  display: grid;
  justify-self: center;
  gap: 1rem;
  max-width: 30rem;
}

@media (max-width: 46rem) {
  .shift { gap: 1rem }
  .sides { grid-template-columns: minmax(0, 1fr) }
}
