details { font-size: 0.85rem }
summary { font-weight: 600 }
dl { display: grid; grid-template-columns: minmax(0, 1fr); gap: 0.55rem; margin: 0.6rem 0 }
dl > div { display: block }
dt, dd, p { margin: 0 }
dd, p { color: var(--muted-foreground) }
code { padding: 0; background: none; color: var(--primary-text); font-size: 0.8rem }
