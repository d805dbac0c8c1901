.figures {
  display: grid;
  grid-template-columns: 1fr 1fr 1.2fr 1.3fr;
  gap: var(--gutter);
  margin: 0;
}

.figures > div { display: block; padding-block: 0.75rem }
dt { color: var(--muted-foreground); font-size: 0.85rem }
dd { margin: 0 }
.figure { font: 600 2rem/1.2 var(--font-heading); white-space: nowrap }
.note { color: var(--muted-foreground); font-size: 0.8rem }
.unplanned { margin-top: 0.4rem; padding-top: 0.3rem; border-top: 1px solid var(--border); font-size: 0.8rem }
.stressed .figure { color: var(--alarm) }

@media (max-width: 40rem) {
  .figures { grid-template-columns: repeat(2, 1fr) }
}

.note button { font-size: inherit }
