.outcome { display: grid; gap: 0.35rem; align-content: start; overflow-wrap: anywhere }
.headline { font: 700 clamp(1.15rem, 5vw, 1.9rem)/1.25 var(--font-heading) }
.first-host { font-family: var(--font-address); letter-spacing: -0.02em }
.detail { color: var(--muted-foreground); font-size: 0.9375rem }
.detail + :global(.caution) { margin-top: 0.4rem }
.outcome :global(.caution) { gap: 0.45rem }
