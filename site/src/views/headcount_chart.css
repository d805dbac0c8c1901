.plot { height: 13rem }
.layer { fill: var(--tone) }
.dimmed .layer { fill: color-mix(in oklab, var(--tone) 25%, var(--card)) }
.lit { fill: var(--foreground) }

.first-check { position: absolute; inset-block: 0 -0.4rem; border-left: 1px dashed var(--foreground) }
.unjudged { display: flex; align-items: start; gap: 0.35rem; margin: 0; line-height: 1.1rem }

.band {
  flex: none;
  box-sizing: content-box;
  height: 0.6rem;
  margin-top: 0.25rem;
  border-right: 1px solid var(--foreground);
  background: var(--hatch);
}

/* The chart scrolls on the narrowest phones, so the words wrap to stay in sight. */
@media (width < 23rem) {
  .week .words { max-width: 7rem }
}
