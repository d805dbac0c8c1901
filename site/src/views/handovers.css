h3 { margin: 0 0 0.2rem; font: 600 1.1rem var(--font-heading) }
.muted { margin: 0 0 0.5rem; font-size: 0.85rem }

/* The cells wrap, so that each row's button stays in sight on a tablet. */
section :global(:is(th, td, td > span)) { white-space: normal }
