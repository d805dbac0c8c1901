#plan:focus:not(:focus-visible) { outline: none }

#dropped { display: flex; align-items: center; gap: 0.5rem; margin-bottom: 0.6rem }
#dropped p { flex: 1; margin: 0 }

#suggested { margin: 0; font-size: 0.85rem }
#suggested:not(:empty) { margin-top: 0.5rem }

#worse-off { margin-top: 0.6rem; padding: 0.4rem 0.6rem; border-radius: 6px; background: var(--muted); font-size: 0.85rem }
#worse-off.warned { background: color-mix(in oklab, var(--brass) 25%, transparent) }
#worse-off :is(p, ul, li) { margin: 0; padding: 0; list-style: none }

/* A shadow at the foot says that there's more to scroll to, and is covered at the list's end. */
#changes {
  max-height: 20rem;
  margin: 0.6rem 0 0;
  padding: 0;
  overflow-y: auto;
  background:
    linear-gradient(var(--card), var(--card)) bottom / 100% 1rem no-repeat local,
    linear-gradient(transparent, var(--input)) bottom / 100% 1rem no-repeat;
  font-size: 0.85rem;
}

#changes li {
  display: grid;
  grid-template-columns: 1.5rem minmax(0, 1fr) auto;
  align-items: center;
  gap: 0.2rem 0.35rem;
  margin: 0;
  padding: 0.35rem 3px 0.35rem 0;
  border-top: 1px solid var(--border);
}

.place { color: var(--muted-foreground); font: 600 1rem var(--font-heading); text-align: center }
#refusal { grid-column: 2 / -1; margin: 0 }
