h2 {
  font-size: 1.2rem;
}

.no-room {
  display: grid;
  justify-items: start;
  gap: 0.5rem;
  padding: 0.8rem 1rem;
  border-radius: 8px;
  background: var(--destructive-soft);
  overflow-wrap: anywhere;
}

.no-room ul {
  justify-self: stretch;
  max-height: 12rem;
  margin: 0;
  overflow-y: auto;
}
