.overview { display: grid; grid-template-columns: minmax(0, 1fr); gap: 0.35rem; align-content: start }
.overview :global([role="tree"]) { padding: 0; border: 0; background: none }
.overview :global([role="treeitem"]) { height: auto }

/* A host wraps, since cutting off its end would hide whose it is. */
.entry { min-width: 0; padding-block: 0.2rem; white-space: normal; overflow-wrap: anywhere }
b { font: 600 0.875rem var(--font-address) }
small { margin-left: 0.3rem; color: var(--muted-foreground); font-size: 0.8125rem }
.entry :global(.caution) { gap: 0.35rem; font-size: 0.8125rem }
p { color: var(--muted-foreground); font-size: 0.9375rem }
