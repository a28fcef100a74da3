.offers {
  display: grid;
  grid-template-columns: repeat(auto-fit, minmax(min(21rem, 100%), 1fr));
  gap: 1.25rem;
}

.offers section {
  display: grid;
  grid-template-rows: auto 1fr auto;
  gap: 0.6rem;
}

.offers p {
  margin-bottom: 0.4rem;
  color: var(--muted-foreground);
}

.offers button {
  justify-self: start;
  height: 2.6rem;
  padding-inline: 1.2rem;
}

.inbox h2 {
  font-family: var(--font-heading);
  font-size: 1.6rem;
}

.rush {
  padding: 1.5rem;
  border: 1px solid var(--border);
  border-radius: 14px;
}

.rush h2 {
  display: flex;
  align-items: center;
  gap: 0.4rem;
  font-size: 1.2rem;
}

.rush .row {
  justify-content: space-between;
}
