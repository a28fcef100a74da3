h2 {
  font-size: 1.2rem;
}

.person {
  display: inline-flex;
  align-items: center;
  gap: 0.6rem;
}

/* At this size the longest date fits its column, so a line breaks only between a date and its time. */
.when {
  font-size: 0.85rem;
}

.when span {
  white-space: nowrap;
}
