.overview h2 {
  font-size: 1.6rem;
}

.overview ul {
  display: flex;
  flex-wrap: wrap;
  gap: 0.5rem 1.5rem;
  margin: 0;
  padding: 0;
  list-style: none;
}

.overview li {
  margin: 0;
}

.not-counted {
  display: grid;
  gap: 0.5rem;
  padding: 0.8rem 1rem;
  border-radius: 8px;
  background: var(--warning-soft);
  overflow-wrap: anywhere;
}

/* Half a row shows, so that a long list can be seen to scroll. */
.not-counted ul {
  gap: 0 1.5rem;
  max-height: 13rem;
  overflow-y: auto;
}

.not-counted li {
  display: flex;
  align-items: center;
  gap: 0.25rem;
}
