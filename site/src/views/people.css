.lanes { position: relative; min-width: var(--chart-width) }
.backdrop { position: absolute; inset: 0 }
.chart-row.lane { position: relative; height: 1.25rem; margin: 0 }
.lanes .lane:hover { background: color-mix(in oklab, var(--brass) 18%, transparent) }

.name {
  overflow: hidden;
  padding-right: 0.4rem;
  text-align: end;
  text-overflow: ellipsis;
  white-space: nowrap;
}

.days, .bars { position: relative; text-align: center }

.incident {
  position: absolute;
  inset: 3px auto 3px 0;
  width: 100%;
  min-width: 4px;
  min-height: 0;
  height: auto;
  padding: 0;
  border-radius: 3px;
  background: var(--tone);
  cursor: pointer;
}

/* A brief shortfall is only a few pixels wide, so this widens the target. */
.incident::after { content: ""; position: absolute; inset: -3px }
.incident:hover { outline: 2px solid var(--foreground) }
.incident.dimmed { opacity: 0.2 }

@media (max-width: 40rem) {
  .chart { --chart-label-width: 4.8rem }
  .days > :nth-child(even) { visibility: hidden }
}
