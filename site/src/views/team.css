h2 {
  font-size: 1.2rem;
}

.person,
.meter {
  display: inline-flex;
  align-items: center;
  gap: 0.6rem;
}

.names {
  white-space: normal;
}

/* At this size the longest date fits its column, so a line breaks only between a date and its time. */
.when {
  font-size: 0.85rem;
}

.when span {
  white-space: nowrap;
}

.meter {
  font-variant-numeric: tabular-nums;
}

.meter span {
  height: 0.7rem;
  border-radius: 3px;
  background: var(--tone);
}

.overview h2 {
  font-size: 1.6rem;
}

.overview ul {
  display: flex;
  flex-wrap: wrap;
  gap: 0.5rem 1.5rem;
  margin: 0;
  padding: 0;
  list-style: none;
}

.overview li {
  margin: 0;
}

.not-counted {
  display: grid;
  gap: 0.5rem;
  padding: 0.8rem 1rem;
  border-radius: 8px;
  background: var(--warning-soft);
  overflow-wrap: anywhere;
}

/* Half a row shows, so that a long list can be seen to scroll. */
.not-counted ul {
  gap: 0 1.5rem;
  max-height: 13rem;
  overflow-y: auto;
}

.not-counted li {
  display: flex;
  align-items: center;
  gap: 0.25rem;
}

.no-room {
  display: grid;
  justify-items: start;
  gap: 0.5rem;
  padding: 0.8rem 1rem;
  border-radius: 8px;
  background: var(--destructive-soft);
  overflow-wrap: anywhere;
}

.no-room ul {
  justify-self: stretch;
  max-height: 12rem;
  margin: 0;
  overflow-y: auto;
}
