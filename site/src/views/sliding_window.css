.reading {
  display: flex;
  flex-wrap: wrap;
  align-items: center;
  gap: 0.3rem 1rem;
  margin-bottom: 0.7rem;
}

#reading { flex: 1 1 18rem; margin: 0; font-size: 1.05rem }
.rows { --chart-width: 0px; display: flex; flex-direction: column }
.slider { order: 1 }
.slider + :global(.chart-row) { margin-top: 0 }

/* The track is just as wide as the plots, so the rows' labels hang out to its left. */
.window-track {
  position: relative;
  margin: 0.4rem 0 0.3rem var(--chart-label-width);
  padding-top: 0.5rem;
  cursor: ew-resize;
  user-select: none;
}

.window-track > :global(.chart-row) { margin-left: calc(-1 * var(--chart-label-width)) }

.window {
  border: 2px solid var(--primary-text);
  border-radius: 6px;
  background: color-mix(in oklab, var(--primary-text) 7%, transparent);
  pointer-events: none;
}

label { display: block; font: inherit }

/* The slider sticks out by half a thumb on each side, so that its thumb is under the window's end. */
input { width: calc(100% + 16px); max-width: none; margin-inline: -8px }

@media (max-width: 40rem) {
  .chart { --chart-label-width: 3.8rem; padding-right: 8px }
}
