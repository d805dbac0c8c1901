summary { font: 600 1.1rem var(--font-heading) }
dl { display: block; margin: 0.5rem 0 0 }
dt { margin-top: 0.6rem; color: var(--foreground); font-weight: 600 }
dd { margin: 0; color: var(--muted-foreground) }
