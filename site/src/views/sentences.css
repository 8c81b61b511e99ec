code {
  --ink: transparent;
  display: inline-block;
  padding: 0.05em 0.25em;
  background: color-mix(in srgb, var(--foreground) 7%, transparent);
  color: var(--foreground);
  font: 0.875em var(--font-address);
  overflow-wrap: anywhere;
  unicode-bidi: isolate-override;
}
