.summary {
  display: grid;
  justify-self: center;
  gap: 1.25rem;
  width: min(44rem, 100%);
  overflow-wrap: anywhere;
  padding: clamp(1rem, 3vw, 2rem);
}

dl {
  display: grid;
  grid-template-columns: repeat(auto-fit, minmax(8rem, 1fr));
  gap: 0.6rem;
  margin: 0;
}

dl div {
  display: flex;
  flex-direction: column-reverse;
  padding: 0.6rem 0.9rem;
  border-radius: 10px;
  background: var(--tone-soft);
}

dt,
dd {
  margin: 0;
  color: var(--tone);
}

dd {
  font-size: 2rem;
  font-weight: 700;
  line-height: 1.1;
}

ul {
  margin: 0;
  padding: 0;
}

ul:empty {
  display: none;
}

li {
  display: flex;
  flex-wrap: wrap;
  align-items: center;
  justify-content: space-between;
  gap: 0.2rem 1rem;
  margin: 0;
  padding-block: 0.55rem;
  border-bottom: 1px solid var(--border);
}

.given {
  color: var(--tone);
  font-size: 0.92rem;
}

header {
  display: flex;
  flex-wrap: wrap;
  align-items: center;
  justify-content: space-between;
  gap: 0.75rem;
}
