.families {
  display: grid;
  grid-template-columns: repeat(auto-fill, minmax(min(20rem, 100%), 1fr));
  gap: 1rem;
}

.family {
  display: flex;
  flex-direction: column;
  gap: 0.7rem;
  padding: 1.1rem;
  border: 1px solid var(--border);
  border-radius: 14px;
  background: var(--card);
}

.family > :global(.diagram) {
  margin-block: auto;
}

.changes {
  display: flex;
  flex-wrap: wrap;
  gap: 0.35rem;
}

.family p {
  color: var(--warning);
  font-size: 0.9rem;
}
