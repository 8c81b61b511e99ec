section { display: grid; grid-template-columns: minmax(0, 1fr) auto; gap: 0.25rem; align-items: center }
.caption { display: flex; flex-wrap: wrap; gap: 0 0.75rem; align-items: baseline; font-size: 0.875rem }
.clear { grid-area: 1 / 2 }

textarea {
  grid-column: 1 / -1;
  width: 100%;
  min-height: 3.5rem;
  max-height: 9.5rem;
  padding: 0.7rem 0.9rem;
  border-radius: 12px;
  background: var(--paper);
  font: 0.875rem/1.5 var(--font-address);
  word-break: break-all;
}

.examples {
  grid-column: 1 / -1;
  display: flex;
  flex-wrap: wrap;
  gap: 0.4rem;
  align-items: center;
  margin-top: 0.4rem;
  font-size: 0.875rem;
}

.examples button { border-color: var(--rule); border-radius: 1rem; background: var(--paper) }
.examples button[aria-pressed="true"] { background: var(--foreground); color: var(--paper) }
