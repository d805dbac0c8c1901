h3 { margin: 0 0 0.2rem; font: 600 1.1rem var(--font-heading) }
.muted { margin: 0 0 0.5rem; font-size: 0.85rem }
