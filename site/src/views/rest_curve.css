.plot { height: 9rem }
.plot, .axis { margin-top: 1.3rem }

.curve-title {
  position: absolute;
  right: 0;
  bottom: 100%;
  color: var(--muted-foreground);
  white-space: nowrap;
}

.short { background: color-mix(in oklab, var(--alarm) 16%, transparent) }
.curve, .limit { fill: none; vector-effect: non-scaling-stroke }
.curve { stroke: var(--foreground); stroke-width: 2; stroke-linejoin: round }
.limit { stroke: var(--alarm); stroke-dasharray: 5 4 }

.limit-label {
  position: absolute;
  right: 0.5rem;
  translate: 0 50%;
  color: var(--alarm);
  font-weight: 600;
}

.dot {
  position: absolute;
  z-index: 1;
  width: 0.9rem;
  height: 0.9rem;
  translate: -50% 50%;
  border: 2px solid var(--card);
  border-radius: 50%;
  background: var(--success-mark);
}

.dot.under { background: var(--alarm) }
