.ticket {
  display: grid;
  gap: 0.8rem;
  padding: clamp(1rem, 3vw, 1.75rem);
  overflow-wrap: anywhere;
}

.serial {
  color: var(--muted-foreground);
  font-family: var(--font-label);
  letter-spacing: 0.06em;
}

h2 {
  font-family: var(--font-heading);
  font-size: clamp(1.4rem, 3vw, 2rem);
  line-height: 1.15;
}

p,
footer small {
  color: var(--muted-foreground);
}

.details {
  display: grid;
  gap: 0.3rem;
  margin: 0;
  padding: 0.65rem 0.8rem;
  border-radius: 8px;
  background: var(--secondary);
  list-style: none;
}

.details li {
  margin: 0;
}

.details :global(svg) {
  display: inline;
  margin-inline-end: 0.35rem;
  vertical-align: -0.2em;
}

/* Against the clock, what's confirmed has to stand out from a long list of what isn't. */
.confirmed {
  font-size: 1.1rem;
  font-weight: 600;
}

/* A line breaks between conditions where it can. */
.ruled-out span {
  display: inline-block;
}

footer {
  display: flex;
  align-items: center;
  gap: 0.6rem;
  padding-top: 0.8rem;
  border-top: 1px solid var(--border);
}

footer small {
  margin-inline-start: 0.5rem;
}

.stamp {
  position: absolute;
  top: 0.3rem;
  right: 1rem;
}

/* A phone has to show the ticket and the names together. */
@media (max-width: 46rem) {
  .ticket { gap: 0.4rem }
  .ruled-out { font-size: 0.875rem; line-height: 1.35 }
  .stamp { top: -0.4rem; font-size: 0.95rem }
  footer { display: none }
}
