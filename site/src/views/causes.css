.rank { color: var(--muted-foreground); font: 600 1rem var(--font-heading) }
.more { font-size: 0.8rem }

.subheading {
  display: flex;
  align-items: baseline;
  justify-content: space-between;
  margin: 0.6rem 0 0.1rem;
}

.subheading h3 {
  margin: 0;
  color: var(--muted-foreground);
  font-size: 0.72rem;
  letter-spacing: 0.06em;
  text-transform: uppercase;
}

.kinds { display: flex; flex-wrap: wrap; gap: 0.3rem; margin-bottom: 0.5rem }

.kinds button {
  display: flex;
  align-items: center;
  gap: 0.3rem;
  width: auto;
  padding: 0.15rem 0.55rem;
  border: 1px solid var(--border);
  border-radius: 1rem;
  font-size: 0.8rem;
  cursor: pointer;
}

.kinds button:hover { border-color: var(--input) }
.kinds [aria-pressed="false"] { color: var(--muted-foreground); text-decoration: line-through }
.kinds [aria-pressed="false"] .swatch { background: var(--hatch) }
.reminder { margin: 0 0 0.5rem; color: var(--warning); font-size: 0.8rem }
