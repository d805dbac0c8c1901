.caption {
  --tone: var(--foreground);
  display: flex;
  align-items: center;
  gap: 0.5rem;
  min-height: 2.3rem;
  padding: 0.2rem 0.2rem 0.2rem 0.6rem;
  border-radius: 6px;
  background: var(--muted);
  color: var(--muted-foreground);
  font-size: 0.85rem;
}

.caption.lit {
  background: color-mix(in oklab, var(--brass) 25%, transparent);
  color: var(--foreground);
}

.caption p { flex: 1; margin: 0 }
