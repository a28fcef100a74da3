h2 {
  font-size: 1.2rem;
}

.names {
  white-space: normal;
}

.meter {
  display: inline-flex;
  align-items: center;
  gap: 0.6rem;
  font-variant-numeric: tabular-nums;
}

.meter span {
  height: 0.7rem;
  border-radius: 3px;
  background: var(--tone);
}
