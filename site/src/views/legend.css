footer { display: grid; gap: 0.75rem; margin-top: 1.5rem }
dl { display: grid; grid-template-columns: repeat(4, 1fr); gap: 1.1rem 1.5rem; font-size: 0.875rem }
dl > div { display: block; padding-top: 0.4rem; border-top: 2px solid var(--ink) }
dt { color: var(--ink); font-weight: 700 }
dt::first-letter { text-transform: uppercase }
dd { color: var(--muted-foreground) }

@media (width < 48rem) {
  dl { grid-template-columns: 1fr 1fr }
}
