@import "stet/look";

@palette { color: #1c5cb5; gray: warm; buttons: ink }

:root {
  --font-size: 16px;
  --font-heading: "Iowan Old Style", Charter, Georgia, "Liberation Serif", serif;
  --font-address: ui-monospace, Menlo, Consolas, "DejaVu Sans Mono", monospace;
  --desk: light-dark(#f6f1e7, #171513);
  --paper: light-dark(#fffdf9, #221f1c);
  --alarm: light-dark(#b9271f, #ff9a8f);
  --rule: light-dark(#e0d7c6, #3d3832);
}

html, body { background: var(--desk) }
p { margin: 0 }

/* Whatever stands for a part takes that part's ink. The host's isn't green, which would say "safe". */
.part-margin, .part-words { --ink: light-dark(#69625a, #aaa298) }
.part-scheme { --ink: light-dark(#6a3fc0, #bda2f7) }
.part-user, .part-password { --ink: var(--alarm) }
.part-host { --ink: light-dark(#1b2540, #eef1fa) }
.part-port { --ink: light-dark(#0b6e55, #62d6b1) }
.part-path { --ink: light-dark(#1c5cb5, #8dbcff) }
.part-query { --ink: light-dark(#8f5200, #f2b75c) }
.part-fragment { --ink: light-dark(#a82882, #f59bd8) }

.eyebrow {
  color: var(--muted-foreground);
  font: 600 0.75rem/1.4 var(--font-sans);
  letter-spacing: 0.08em;
  text-transform: uppercase;
}

/* Words stay in the order written, so that right-to-left text can't rearrange an address. */
.verbatim {
  font-family: var(--font-address);
  font-variant-ligatures: none;
  line-height: 1.6;
  line-break: anywhere;
  unicode-bidi: isolate-override;
  white-space: break-spaces;
}

@media (prefers-reduced-motion: no-preference) {
  html { scroll-behavior: smooth }
}

/* A note's number is shown on the note, and under each piece that it's about. */
.pin {
  min-width: 1.1rem;
  border-radius: 1rem;
  background: var(--foreground);
  color: var(--paper);
  font: 700 0.6875rem/1.1rem var(--font-sans);
  text-align: center;
}

.pin::before { content: attr(data-text) }
.pin.alarming { background: var(--alarm) }
