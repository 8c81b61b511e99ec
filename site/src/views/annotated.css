ol {
  display: grid;
  grid-template-columns: repeat(auto-fit, minmax(min(20rem, 100%), 1fr));
  gap: 0.6rem;
  margin: 0 0 0.3rem;
  padding: 0;
}

li {
  display: grid;
  grid-template-columns: auto minmax(0, 1fr);
  gap: 0.2rem 0.55rem;
  align-content: start;
  align-items: center;
  margin: 0;
  padding: 0.75rem 0.85rem;
  border-radius: 8px;
  background: var(--desk);
}

li.alarming { background: color-mix(in srgb, var(--alarm) 8%, var(--paper)) }
li.alarming h3 { color: var(--alarm) }
h3 { display: flex; gap: 0.5rem; justify-content: space-between; margin: 0; font-size: 0.9375rem }
p { grid-column: 2; max-width: 52rem; font-size: 0.875rem; line-height: 1.55 }
