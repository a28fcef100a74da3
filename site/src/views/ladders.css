.ladders {
  display: grid;
  grid-template-columns: repeat(auto-fit, minmax(min(21rem, 100%), 1fr));
  gap: 2rem 2.5rem;
}

h2 {
  display: flex;
  align-items: center;
  gap: 0.5rem;
  padding-bottom: 0.5rem;
  border-bottom: 2px solid var(--tone);
  color: var(--tone);
  font-size: 1.2rem;
}

p {
  margin-top: 0.75rem;
  color: var(--muted-foreground);
}

.rung {
  display: grid;
  grid-template-columns: minmax(0, 1fr) auto;
  align-items: center;
  gap: 0.15rem 1rem;
  padding-block: 0.6rem;
  border-bottom: 1px solid var(--border);
}

.name small {
  margin-inline-start: 0.5rem;
}

.tally,
.due {
  color: var(--muted-foreground);
}

.due {
  text-align: end;
}

.due.now {
  color: var(--tone);
  font-weight: 700;
}

.steps {
  display: flex;
  justify-content: end;
  gap: 3px;
}

.steps span {
  width: 1.4rem;
  height: 0.55rem;
  border: 1px solid var(--tone);
  border-radius: 1rem;
}

.steps .passed {
  background: var(--tone);
}
