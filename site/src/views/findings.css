.findings {
  display: grid;
  gap: 0.6rem;
  overflow-wrap: anywhere;
}

h2 {
  font-size: 1.2rem;
}

ul {
  display: grid;
  gap: 0.5rem;
  max-height: 26rem;
  margin: 0;
  padding: 0;
  overflow-y: auto;
}

li {
  display: flex;
  align-items: baseline;
  gap: 0.8rem;
  margin: 0;
  padding: 0.6rem 0.8rem;
  border-radius: 8px;
  background: var(--destructive-soft);
}

li button {
  flex: none;
}

li b {
  color: var(--destructive);
}

.doubts li {
  background: var(--warning-soft);
}

.doubts b {
  color: var(--warning);
}
