section { margin-top: 3rem }
h2 { margin: 0; font-size: 1.5rem }
p { max-width: 52rem; margin: 0.2rem 0 1rem; color: var(--muted-foreground) }
