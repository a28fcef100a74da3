.cutover {
  display: flex;
  align-items: center;
  gap: 0.5rem;
}

.readiness {
  display: grid;
  gap: 0.75rem;
}

dl {
  display: flex;
  flex-wrap: wrap;
  gap: 0.75rem 2.5rem;
  margin: 0;
}

dt {
  color: var(--muted-foreground);
  font-size: 0.9rem;
}

dd {
  margin: 0;
  font-size: 1.15rem;
  font-weight: 600;
}

dd .badge {
  font-size: 0.95rem;
}
