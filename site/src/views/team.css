h2 {
  font-size: 1.2rem;
}

.person,
.meter {
  display: inline-flex;
  align-items: center;
  gap: 0.6rem;
}

.names {
  white-space: normal;
}

/* At this size the longest date fits its column, so a line breaks only between a date and its time. */
.when {
  font-size: 0.85rem;
}

.when span {
  white-space: nowrap;
}

.meter {
  font-variant-numeric: tabular-nums;
}

.meter span {
  height: 0.7rem;
  border-radius: 3px;
  background: var(--tone);
}

.overview h2 {
  font-size: 1.6rem;
}

.overview ul {
  display: flex;
  flex-wrap: wrap;
  gap: 0.5rem 1.5rem;
  margin: 0;
  padding: 0;
  list-style: none;
}

.overview li {
  margin: 0;
}
