.tape,
.embossed {
  display: inline-block;
  max-width: 100%;
  padding: 0.15em 0.6em;
  overflow-wrap: anywhere;
}

.tape {
  background: light-dark(#eedcae, #d9c48f);
  color: #4a3912;
  font-family: var(--font-heading);
  font-style: italic;
  clip-path: polygon(0 0, 100% 0, calc(100% - 3px) 25%, 100% 50%, calc(100% - 3px) 75%, 100% 100%,
    0 100%, 3px 75%, 0 50%, 3px 25%);
}

.embossed {
  border-radius: 4px;
  background: linear-gradient(#ffffff24, transparent 55%), light-dark(#14453f, #1f6b60);
  color: #fff;
  font-family: var(--font-label);
  font-size: 0.9em;
  font-weight: 700;
  letter-spacing: 0.03em;
  text-shadow: 0 1px 0 #0008;
}

.route {
  display: inline-flex;
  flex-wrap: wrap;
  align-items: center;
  gap: 0.2rem 0.4rem;
  color: var(--muted-foreground);
  overflow-wrap: anywhere;
}
