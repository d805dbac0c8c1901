.bar-button {
  display: grid;
  grid-template-columns: 1.5rem minmax(0, 1fr) auto;
  align-items: center;
  gap: 0.15rem 0.35rem;
  width: calc(100% + 0.8rem);
  margin-inline: -0.4rem;
  padding: 0.3rem 0.4rem 0.4rem;
  border-radius: 6px;
  text-align: start;
  cursor: pointer;
}

.bar-button:hover { background: var(--secondary) }

.bar-button[aria-pressed="true"] {
  background: color-mix(in oklab, var(--brass) 25%, transparent);
  box-shadow: inset 0 0 0 1px var(--warning-mark);
}

.symbol { grid-row: span 2; display: grid; place-items: center; color: var(--primary-text) }
.words { overflow: hidden; text-overflow: ellipsis; white-space: nowrap }
small { color: var(--muted-foreground); font-size: 0.78rem }
.amount { font-weight: 600; font-variant-numeric: tabular-nums }
.bar { grid-column: 2 / -1; height: 4px; border-radius: 2px; background: var(--border) }
.remark { grid-column: 2 / -1; font-size: 0.78rem; white-space: normal }

.bar > span {
  display: block;
  height: 100%;
  border-radius: inherit;
  background: var(--tone);
  transition: width 0.25s;
}
