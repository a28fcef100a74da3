.picker {
  display: grid;
  grid-template-columns: minmax(0, 1fr);
  gap: 0.7rem;
}

label {
  font-size: 1.15rem;
  font-weight: 600;
}

.field {
  display: flex;
  gap: 0.5rem;
}

.field > * {
  height: 2.6rem;
}

.field input {
  flex: 1;
  min-width: 0;
}

.picker :global([role="listbox"]) {
  display: grid;
  grid-template-columns: repeat(auto-fill, minmax(6.9rem, 1fr));
  gap: 0.35rem;
  grid-auto-rows: max-content;
  max-height: 24rem;
  padding: 0;
  overflow-y: auto;
}

.picker :global([role="option"]) {
  justify-content: center;
  min-height: 2.5rem;
  padding: 0.15rem;
  border: 1px solid var(--border);
  border-radius: 8px;
  background: var(--card);
  font-size: 0.92rem;
  line-height: 1.1;
  text-align: center;
  white-space: normal;
  overflow-wrap: anywhere;
  cursor: pointer;
}

.picker :global([role="option"]:hover),
.picker:not(.untouched) :global([aria-selected="true"]) {
  border-color: var(--primary);
  background: var(--selected);
}

@media (max-width: 46rem) {
  .picker :global([role="listbox"]) {
    grid-template-columns: repeat(auto-fill, minmax(6.6rem, 1fr));
    gap: 0.25rem;
  }

  .picker :global([role="option"]) { min-height: 2.05rem; font-size: 0.88rem }
}
