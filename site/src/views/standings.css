.bar {
  display: flex;
  gap: 2px;
  min-width: 9rem;
  height: 0.8rem;
  overflow: hidden;
  border-radius: 1rem;
}

.bar span {
  background: var(--tone);
}

ul {
  display: flex;
  flex-wrap: wrap;
  gap: 0.3rem 1.5rem;
  margin: 0.7rem 0 0;
  padding: 0;
  list-style: none;
}

li {
  margin: 0;
}

li::before {
  content: "";
  display: inline-block;
  width: 0.7rem;
  height: 0.7rem;
  margin-inline-end: 0.4rem;
  border-radius: 50%;
  background: var(--tone);
}
