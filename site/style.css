@import "stet/look";

@palette { color: #14577d }

:root {
  --font-size: 14px;
  --font-heading: "Iowan Old Style", "Palatino Linotype", Palatino, Georgia, serif;
  --gutter: 0.85rem;
  --masthead-height: 4.6rem;
  --chart-width: 36rem;
  --chart-label-width: 7.2rem;
  --paper: light-dark(#f1f4f6, #0d1114);
  --navy: #0e2a3f;
  --brass: #f5c66b;
  --alarm: light-dark(#c2372e, #ff8a7a);
  --hatch: repeating-linear-gradient(135deg, var(--input) 0 2px, var(--accent) 2px 4px);
  --port-shade: light-dark(#14577d0f, #9fd2f210);
}

html, body { background: var(--paper) }

/* Whatever has a tone is drawn in its --tone. */
.tone-deck { --hue: light-dark(#1f5f9e, #5b9fe0) }
.tone-engine { --hue: light-dark(#6d8494, #93a9b8) }
.tone-galley { --hue: light-dark(#e9a020, #f0b64d) }
.tone-dining { --hue: light-dark(#d8543f, #ec7a66) }
.tone-housekeeping { --hue: light-dark(#23998a, #45bfae) }
.tone-guests { --hue: light-dark(#9160b5, #b88ad9) }
.tone-plain { --hue: light-dark(#4a7896, #7fa9c5) }
[class*="tone-"] { --tone: var(--hue) }
.shade-1 { --tone: color-mix(in oklab, var(--hue) 55%, white) }
.shade-2 { --tone: color-mix(in oklab, var(--hue) 65%, black) }
.kind-watch { --tone: light-dark(#28486b, #cfdcec) }
.kind-routine { --tone: light-dark(#477da1, #6aa0c4) }
.kind-port { --tone: light-dark(#d98a12, #eab04c) }
.kind-drill { --tone: light-dark(#1f9484, #45bfae) }
.kind-call_out { --tone: light-dark(#9160b5, #b88ad9) }

/* The frame */

.masthead {
  display: flex;
  flex-wrap: wrap;
  align-items: center;
  gap: 0.5rem 1rem;
  min-height: var(--masthead-height);
  padding: 0.8rem 1.5rem;
  background: linear-gradient(100deg, var(--navy), #14577d);
  color: #fff;
}

.masthead > svg { width: 2.2rem; height: 2.2rem; color: var(--brass) }
.masthead hgroup { flex: 1 1 16rem; display: block }
.masthead h1 { margin: 0; font-size: 1.55rem }
.masthead p { margin: 0; color: #cfe1ee }
.voyage-picker { display: flex; align-items: center; gap: 0.4rem }
.voyage-picker p { display: grid; margin-right: 0.6rem; text-align: end }
.voyage-picker strong { color: #fff }
.voyage-picker small { color: inherit }
.voyage-picker button { border-color: #ffffff55; background: #ffffff14; color: #fff }
.voyage-picker button:hover:enabled { background: #ffffff30 }

.deck {
  display: grid;
  grid-template:
    "controls charts rankings"
    "controls details rankings" 1fr
    / 16rem minmax(0, 1fr) 20rem;
  align-items: start;
  gap: var(--gutter);
  max-width: 120rem;
  margin-inline: auto;
  padding: var(--gutter);
}

.deck > div { display: grid; gap: var(--gutter); align-content: start; min-width: 0 }
.controls { grid-area: controls }
.charts { grid-area: charts }
.rankings { grid-area: rankings }
.details { grid-area: details }

.panel {
  min-width: 0;
  padding: 1rem;
  border: 1px solid var(--border);
  border-radius: 10px;
  background: var(--card);
}

.panel > header { display: block; margin-bottom: 0.6rem }
.panel h2 { margin: 0; font: 600 1.25rem/1.25 var(--font-heading) }
.panel > header p { margin: 0.15rem 0 0; color: var(--muted-foreground); font-size: 0.85rem }
.nothing { margin: 0.5rem 0; color: var(--muted-foreground) }

/* Charts along a line of time, each row of which has a label and then a plot */

.chart { overflow-x: auto; padding: 0 0.75rem 0.5rem 0 }

.chart-row {
  display: grid;
  grid-template-columns: var(--chart-label-width) 1fr;
  min-width: var(--chart-width);
  font-size: 0.75rem;
}

.chart-row > :first-child { color: var(--muted-foreground) }
.chart-row + .chart-row { margin-top: 0.5rem }
.row-title { align-self: center; padding-right: 0.8rem; text-align: end }
.plot, .axis { position: relative }
.plot { border-bottom: 1px solid var(--input) }
.plot > svg { position: absolute; inset: 0; width: 100%; height: 100% }
.placed { position: absolute; top: 0; bottom: 0 }
.day-column { border-left: 1px solid var(--border) }
.day-column.in-port { background: var(--port-shade) }
.day-column.chosen { background: color-mix(in oklab, var(--brass) 22%, transparent) }
.axis-title { position: absolute; top: 50%; left: 0; width: 3.6rem; translate: 0 -50% }
.scale span { position: absolute; right: 0.5rem; translate: 0 50%; white-space: nowrap }

.swatch {
  display: inline-block;
  width: 0.75rem;
  height: 0.75rem;
  border-radius: 3px;
  background: var(--tone);
}

.key {
  display: flex;
  flex-wrap: wrap;
  gap: 0.2rem 1.1rem;
  margin: 0.3rem 0 0;
  padding: 0;
  font-size: 0.8rem;
}

.key li { display: flex; align-items: center; gap: 0.35rem; margin: 0 }

[role="tabpanel"] { padding-top: 0.8rem }

/* Other sizes of screen */

/* The controls stay beside the charts, and scroll by themselves. They fit under the masthead, so
   that reaching one, even by Tab, never moves the charts. */
@media screen and (min-width: 57rem) {
  .controls {
    position: sticky;
    top: var(--gutter);
    max-height: calc(100dvh - var(--masthead-height) - 2 * var(--gutter));
    overflow-y: auto;
    scrollbar-width: thin;
  }
}

@media (max-width: 78rem) {
  .deck { grid-template: "controls charts" "controls rankings" "controls details" 1fr / 16rem minmax(0, 1fr) }
  .rankings { grid-template-columns: repeat(auto-fit, minmax(min(max(17rem, 40%), 100%), 1fr)) }
  #plan { grid-column: 1 / -1 }
}

@media (width < 57rem) {
  .deck { grid-template: "controls" "charts" "rankings" "details" / minmax(0, 1fr) }

  .controls {
    grid-template-columns: repeat(3, minmax(15rem, 1fr));
    overflow-x: auto;
    scroll-snap-type: x proximity;
  }

  .controls > * { scroll-snap-align: start }
}

@media (max-width: 40rem) {
  :root { --chart-width: 20rem; --chart-label-width: 2.7rem; --gutter: 0.6rem }
  .panel { padding-inline: 0.75rem }
  .chart { padding-right: 0 }
  .chart-row { font-size: 0.62rem }
  .axis-title { display: none }
  .masthead { padding-inline: 1rem }
  .masthead hgroup { flex-basis: 12rem }
  .voyage-picker { flex: 1 1 100% }
  .voyage-picker p { flex: 1; text-align: start }
}

@media (prefers-reduced-motion: reduce) {
  * { transition: none !important }
}
