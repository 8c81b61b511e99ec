main {
  display: grid;
  grid-template-columns: minmax(0, 1fr);
  gap: 1.25rem;
  max-width: 78rem;
  margin-inline: auto;
  padding: 1.75rem clamp(0.75rem, 3vw, 2rem) 5rem;
}

header { display: flex; flex-wrap: wrap; gap: 0.25rem 1.5rem; align-items: baseline }
header p { color: var(--muted-foreground) }
h1 { font-size: clamp(1.75rem, 5vw, 2.25rem); letter-spacing: -0.015em }

.waiting {
  padding: 4rem 1rem;
  border: 2px dashed var(--rule);
  border-radius: 12px;
  color: var(--muted-foreground);
  text-align: center;
}

.summary {
  --muted-foreground: #b9c2d9;
  --caution: #ffb1a8;
  --accent: #2c3960;
  --muted: #2c3960;
  display: grid;
  grid-template-columns: repeat(auto-fit, minmax(min(26rem, 100%), 1fr));
  gap: 1.25rem 2.5rem;
  min-height: 11.5rem;  /* The first rows of the tree don't push a piece out from under the pointer. */
  padding: clamp(0.85rem, 2.5vw, 1.4rem);
  border-radius: 12px;
  background: #1b2540;
  color: #fff;
}
