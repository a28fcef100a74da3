.hero {
  display: grid;
  grid-template-columns: 3fr 2fr;
  align-items: center;
  gap: 3rem;
}

.hero h1 {
  font-size: clamp(2.1rem, 5vw, 3.4rem);
  line-height: 1.05;
}

.hero em {
  color: var(--habit);
  white-space: nowrap;
}

.hero p {
  max-width: 34rem;
  margin-top: 1rem;
  color: var(--muted-foreground);
  font-size: 1.1rem;
}

.illustration .paper {
  display: grid;
  gap: 0.6rem;
  rotate: 2deg;
}

.illustration small {
  color: var(--muted-foreground);
  font-family: var(--font-label);
}

.illustration strong {
  font-family: var(--font-heading);
  font-size: 1.4rem;
}

.illustration .stamp {
  position: absolute;
  top: -0.8rem;
  right: 1rem;
}

.relabeled {
  display: flex;
  flex-wrap: wrap;
  align-items: center;
  gap: 0.5rem;
  margin-top: 0.5rem;
  font-size: 1.15rem;
}

.relabeled del :global(span) {
  text-decoration: line-through 2px #b4480a;
}

.choose {
  display: grid;
  grid-template-columns: minmax(0, 1fr);
  gap: 1rem;
}

.choose header,
.returning {
  display: flex;
  flex-wrap: wrap;
  align-items: center;
  gap: 0.75rem;
}

.choose header {
  justify-content: space-between;
}

.choose label {
  display: flex;
  align-items: center;
  gap: 0.6rem;
  min-width: 0;
  white-space: nowrap;
}

.choose input {
  min-width: 0;
}

.returning {
  margin-bottom: 1rem;
}

.returning h2 {
  margin-right: 0.5rem;
}

.returning small {
  color: var(--muted-foreground);
}

.returning button {
  max-width: 100%;
  height: auto;
  padding-block: 0.4rem;
  white-space: normal;
}

.companies,
.mistakes {
  display: grid;
  grid-template-columns: repeat(auto-fit, minmax(min(19rem, 100%), 1fr));
  gap: 1.25rem;
}

.company {
  display: grid;
  align-content: space-between;
  justify-content: stretch;
  gap: 0.9rem;
  padding: 1.4rem;
  border: 1px solid var(--border);
  border-radius: 14px;
  background: var(--card);
  box-shadow: var(--lift);
  text-align: start;
  transition: translate 0.15s, border-color 0.15s;
}

.company:hover {
  border-color: var(--primary);
  translate: 0 -2px;
}

.company strong {
  display: flex;
  align-items: center;
  justify-content: space-between;
  color: var(--primary-text);
  font-family: var(--font-heading);
  font-size: 1.7rem;
}

.old-names {
  display: flex;
  flex-wrap: wrap;
  gap: 0.4rem;
}

.old-names > :global(:nth-child(odd)) {
  rotate: -1.5deg;
}

.mistakes > div {
  display: grid;
  align-content: space-between;
  gap: 0.6rem;
  padding: 0.25rem 1.4rem;
  border-left: 3px solid var(--tone);
}

.mistakes h3 {
  display: flex;
  align-items: center;
  gap: 0.5rem;
  color: var(--tone);
}

.mistakes p {
  color: var(--muted-foreground);
}

.mistakes ol {
  display: flex;
  flex-wrap: wrap;
  gap: 0.4rem;
  margin: 0;
  padding: 0;
  list-style: none;
}

.mistakes li {
  display: grid;
  margin: 0;
  padding: 0.3rem 0.7rem;
  border-radius: 8px;
  background: var(--tone-soft);
  font-weight: 600;
}

.mistakes li small {
  font-weight: 400;
}

@media (max-width: 46rem) {
  .hero {
    grid-template-columns: 1fr;
  }

  .illustration {
    display: none;
  }
}
