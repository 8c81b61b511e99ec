.caution { display: flex; align-items: center; color: var(--caution); font-weight: 600 }
