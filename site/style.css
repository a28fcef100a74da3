@import "stet/look";

@palette { color: #17635a; gray: warm }

:root {
  --font-heading: Charter, "Iowan Old Style", Georgia, "Liberation Serif", serif;
  --font-label: ui-monospace, "SF Mono", Menlo, Consolas, "Liberation Mono", monospace;
  --font-size: 16px;
  --background: light-dark(#faf7f0, #171614);
  --lift: 0 1px 2px #3b2a0a12, 0 8px 24px -12px #3b2a0a38;

  /* The two kinds of mistake keep their colors on every screen. */
  --habit: light-dark(#b4480a, #ffa463);
  --unknown: light-dark(#3f4fc4, #a3b0ff);
  --right: light-dark(#1c7347, #6fd39c);
}

.tone-habit { --tone: var(--habit) }
.tone-unknown { --tone: var(--unknown) }
.tone-right, .tone-settled { --tone: var(--right) }
.tone-confirming { --tone: light-dark(#8cc7a4, #39795a) }
.tone-too_slow { --tone: var(--muted-foreground) }
.tone-fresh { --tone: light-dark(#dcd6c8, #45413a) }

[class*="tone-"] {
  --tone-soft: color-mix(in srgb, var(--tone) 11%, transparent);
}

main {
  display: grid;
  grid-template-columns: minmax(0, 1fr);
  align-content: start;
  gap: 2.25rem;
  width: min(68rem, 100%);
  margin-inline: auto;
  padding: clamp(1rem, 4vw, 2.5rem) clamp(1rem, 3vw, 2rem) 3rem;
  overflow-wrap: break-word;
}

main > header {
  display: flex;
  flex-wrap: wrap;
  align-items: center;
  justify-content: space-between;
  gap: 1rem;
}

h1, h2, h3, p { margin: 0 }
h1 { font-size: 2.1rem }
h2 { font-size: 1.4rem }
h3 { font-size: 1.15rem }

.brand {
  font-family: var(--font-heading);
  font-size: 1.1rem;
}

.paper {
  position: relative;
  padding: 1.5rem;
  border: 1px solid var(--border);
  border-top: 2px dashed var(--input);
  border-radius: 2px 2px 14px 14px;
  background: var(--card);
  box-shadow: var(--lift);
}

.stamp {
  padding: 0.15em 0.6em;
  border: 4px double var(--tone);
  border-radius: 6px;
  background: var(--card);
  color: var(--tone);
  font-family: var(--font-label);
  font-size: 1.15rem;
  font-weight: 700;
  letter-spacing: 0.08em;
  text-transform: uppercase;
  white-space: nowrap;
  rotate: -5deg;
}

@media (prefers-reduced-motion: no-preference) {
  .stamp { animation: stamp 0.22s cubic-bezier(0.5, 0, 0.9, 0.6) backwards }
}

@keyframes stamp {
  from { opacity: 0; scale: 2 }
}

/* The team's table has ten columns, so its headings have to wrap. */
.people th button {
  height: auto;
  font-size: 0.8rem;
  text-align: inherit;
}

.people th button * {
  overflow: visible;
  overflow-wrap: normal;
  white-space: normal;
}
