.diagram { font-size: clamp(0.875rem, 2vw, 1rem) }

.piece {
  display: inline-block;
  width: auto;
  max-width: calc(100% - 3px);
  margin: 0 3px 0.6rem 0;
  padding: 0;
  background: none;
  line-height: 0;
  text-align: start;
  vertical-align: top;
}

/* Nothing in a piece is a block, since each would add a line break to what someone copies. */
.tissue, .tags > * { display: inline-block; vertical-align: top }
.tags::before { content: "\A"; white-space: pre }

.tissue {
  min-width: 100%;
  padding: 0.2rem 0.3rem;
  border-bottom: 2px solid var(--ink);
  border-radius: 5px 5px 0 0;
  background: color-mix(in srgb, var(--ink) 8%, transparent);
  color: var(--ink);
  transition: background 120ms;
}

.part-host .tissue { background: var(--ink); color: var(--paper); font-weight: 700 }
button:hover .tissue { background: color-mix(in srgb, var(--ink) 16%, transparent) }

/* The style sheet draws the tags, so that the diagram's own text is nothing but the address. */
.tags > * { font: 600 0.6875rem/1.1rem var(--font-sans) }
.tags > :not(:last-child) { margin-right: 0.3rem }
.tags > ::before { content: attr(data-text) }

.label {
  padding: 0.25rem 0.2rem 0 0.3rem;
  border-left: 2px solid;
  color: var(--ink);
  letter-spacing: 0.06em;
  text-transform: uppercase;
}

.hint {
  margin-top: 0.25rem;
  padding-inline: 0.5rem;
  border-radius: 1rem;
  box-shadow: inset 0 0 0 1px var(--ink);
  color: var(--ink);
}

.inviting { background: var(--ink); color: var(--paper) }
.pin { margin-top: 0.25rem }
.lit { outline: 2px solid var(--ink); outline-offset: 1px }
