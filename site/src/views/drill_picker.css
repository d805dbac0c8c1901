#drill-times { margin-top: 0.8rem }
h3 { margin: 0; font: 600 1.1rem var(--font-heading); scroll-margin-bottom: 6rem }
p { margin: 0.15rem 0 0.5rem; color: var(--muted-foreground); font-size: 0.85rem }
.times { display: grid; grid-template-columns: repeat(auto-fill, minmax(6rem, 1fr)); gap: 0.3rem }

.time {
  display: flex;
  flex-wrap: wrap;
  align-content: start;
  align-items: baseline;
  justify-content: space-between;
  padding: 0.3rem 0.4rem;
  border: 1px solid var(--border);
  border-radius: 6px;
  font-size: 0.85rem;
  text-align: start;
  cursor: pointer;
}

.time:hover { background: var(--secondary) }
.time.best { border-color: var(--success); background: var(--success-soft) }

.time[aria-pressed="true"] {
  border-color: var(--warning-mark);
  background: color-mix(in oklab, var(--brass) 25%, transparent);
}

.mark { font-size: 0.7rem; font-weight: 600 }
.effect { flex-basis: 100%; font-size: 0.78rem }
