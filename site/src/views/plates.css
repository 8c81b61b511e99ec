section { scroll-margin: 1rem; outline: none }

.plate {
  display: grid;
  grid-template-columns: minmax(0, 1fr);
  gap: 0.6rem;
  padding: 0.9rem clamp(0.7rem, 2.5vw, 1.4rem);
  border: 1px solid var(--rule);
  border-radius: 12px;
  background: var(--paper);
}

.peeled .plate { margin-left: calc(var(--depth) * min(1.5vw, 1.25rem)); border-left: 4px solid var(--ink) }

header { display: flex; flex-wrap: wrap; gap: 0 0.5rem; align-items: center; min-height: 2rem }
h2 { margin: 0; font-size: clamp(1rem, 3vw, 1.1875rem) }
h2 :global(svg) { display: inline; color: var(--ink); vertical-align: -0.1em }
.tools { display: flex; margin-left: auto }
.count, .remark, .followed, dt { color: var(--muted-foreground); font-size: 0.875rem }
.followed { padding-top: 0.6rem; border-top: 1px solid var(--rule) }
.remark { color: var(--foreground) }
.again { justify-self: start }
.kinds { color: var(--ink); font-size: 0.875rem; font-weight: 600 }

.layers { display: grid; grid-template-columns: minmax(0, 1fr); gap: 0.15rem }
.layers > div { display: flex; flex-wrap: wrap; gap: 0 0.5rem; align-items: baseline; padding: 0.35rem 0.5rem }
.layers > :last-child { border-radius: 6px; background: color-mix(in srgb, var(--ink) 8%, transparent) }
.layers > :last-child dd { color: var(--ink) }
dt { width: 6rem }
dd { flex: 1 1 16rem; color: var(--muted-foreground); font-size: 0.9375rem }

@media (prefers-reduced-motion: no-preference) {
  .peeled, .layers > div { animation: unfold 220ms ease-out }
}

@keyframes unfold {
  from { opacity: 0; translate: 0 -0.6rem }
}
