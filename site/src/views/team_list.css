.team-list {
  --code-min-height: 6rem;
  --code-max-height: 16rem;
  min-width: 0;
}

h2 {
  font-size: 1.2rem;
}

ul {
  display: grid;
  gap: 0.5rem;
  margin: 0;
  padding: 0;
  list-style: none;
  overflow-wrap: anywhere;
}

li {
  margin: 0;
  padding: 0.6rem 0.8rem;
  border-radius: 8px;
  background: var(--destructive-soft);
}

li b {
  color: var(--destructive);
}
