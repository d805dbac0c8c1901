.chart { --row-height: 1.25rem }
.lanes { position: relative; min-width: var(--chart-width) }
.backdrop { position: absolute; inset: 0 }
.chart-row.lane { position: relative; margin: 0; line-height: var(--row-height) }
.lanes .lane:hover { background: color-mix(in oklab, var(--brass) 18%, transparent) }

.name {
  overflow: hidden;
  padding-right: 0.4rem;
  text-align: end;
  text-overflow: ellipsis;
  white-space: nowrap;
}

.days, .bars { position: relative; text-align: center }

/* A lane has more rows if its bars would run together, so a line shows where each lane begins. */
.lanes .lane { box-shadow: inset 0 1px color-mix(in oklab, var(--border) 60%, transparent) }
.bars { height: calc((var(--last-row) + 1) * var(--row-height)) }
.slot { top: calc(var(--row) * var(--row-height)); height: var(--row-height) }

.incident {
  position: absolute;
  inset: 3px auto 3px 0;
  width: 100%;
  min-width: var(--least-bar);
  min-height: 0;
  height: auto;
  padding: 0;
  border-radius: 3px;
  background: var(--tone);
  cursor: pointer;
}

/* A brief shortfall is only a few pixels wide, so this widens the target. */
.incident::after { content: ""; position: absolute; inset: calc(-1 * var(--bar-margin)) }
.incident:hover { outline: 2px solid var(--foreground) }
.incident.dimmed { opacity: 0.2 }

@media (max-width: 40rem) {
  /* The padding is for a brief shortfall at the voyage's very end. */
  .chart { --chart-label-width: 4.8rem; padding-right: 7px }
}
