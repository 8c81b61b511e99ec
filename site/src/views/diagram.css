.diagram { font: clamp(0.875rem, 2vw, 1.0625rem)/1.6 var(--font-address); font-variant-ligatures: none }

.piece { display: inline-block; max-width: calc(100% - 3px); margin: 0 3px 0.6rem 0; vertical-align: top }

/* Labels are drawn from here, so that selecting the pieces copies only the address. */
.piece::after {
  content: attr(data-label);
  display: block;
  padding: 0.3rem 0.4rem 0 0.3rem;
  color: var(--ink);
  font: 600 0.6875rem/1.1 var(--font-sans);
  letter-spacing: 0.06em;
  text-transform: uppercase;
}

.starts-part::after { border-left: 2px solid }

/* Letters stay in the order written, so that right-to-left text can't rearrange an address. */
.tissue {
  display: inline-block;
  width: 100%;
  padding: 0.2rem 0.3rem;
  border-bottom: 2px solid var(--ink);
  border-radius: 5px 5px 0 0;
  background: color-mix(in srgb, var(--ink) 9%, transparent);
  color: var(--ink);
  unicode-bidi: bidi-override;
  vertical-align: top;
  white-space: break-spaces;
  line-break: anywhere;
}

.part-host .tissue { background: var(--ink); color: var(--paper); font-weight: 700 }
