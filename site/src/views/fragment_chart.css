.piece-scrap { --tone: light-dark(#9e1f2e, #e0475a) }
.piece-nap { --tone: light-dark(#e2603f, #f08a5d) }
.piece-short_sleep { --tone: #f5c66b }
.piece-sleep { --tone: light-dark(#9cc3dc, #6ea3c6) }
.piece-long_sleep { --tone: light-dark(#3d7ba3, #2f6489) }
.piece-cut_off { --tone: light-dark(#cfd5da, #4a555e) }

.chart-row { margin: 0.5rem 0 1.2rem }
.plot { height: 11.5rem }
.day-bar { display: flex; flex-direction: column-reverse; padding-inline: 0.55% 0.5% }
.day-bar > div { flex: none; background: var(--tone); transition: height 0.25s }
.day-bar:hover { filter: brightness(1.08) }
.day-label { position: absolute; inset: 100% 0 auto; padding-top: 0.15rem; text-align: center }

.day-after > div {
  background: repeating-linear-gradient(135deg, var(--tone) 0 4px, var(--card) 4px 6px);
}

.after-label { flex: none; align-self: center; color: var(--muted-foreground); font-style: italic }

/* A bar may reach the top of the scale, and its label still needs room. */
.chart-row:has(.day-after) { margin-top: 1.6rem }

@media (max-width: 40rem) {
  .after-label { padding-bottom: 0.2rem; line-height: 1; writing-mode: vertical-rl }
}
