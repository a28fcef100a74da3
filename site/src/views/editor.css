.stack {
  --code-min-height: 12rem;
  --code-max-height: 22rem;
  min-width: 0;
}

.tools {
  --gap: 0.25rem;
}

.advice {
  display: grid;
  grid-template-columns: repeat(auto-fit, minmax(min(21rem, 100%), 1fr));
  align-items: start;
  gap: 2rem 2.5rem;
}

.guide h2 {
  font-size: 1.2rem;
}

.guide dl {
  display: grid;
  grid-template-columns: auto 1fr;
  gap: 0.4rem 1rem;
  margin: 0.75rem 0 0;
}

.guide dt {
  color: var(--foreground);
  font-weight: 600;
}

.guide dd {
  margin: 0;
  color: var(--muted-foreground);
}

.cutover-field {
  align-items: center;
}

.cutover-field label {
  display: flex;
  align-items: center;
  gap: 0.6rem;
  white-space: nowrap;
}

.dropped {
  overflow-wrap: anywhere;
}
