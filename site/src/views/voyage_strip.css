.strip, .legend { margin-top: 3.2rem }
.strip { position: relative; height: 6rem }
.legend, .day { display: grid; grid-template-rows: repeat(4, 1.5rem); align-items: center }
.legend { justify-items: end; padding-right: 0.5rem }
.day { justify-items: center }
.day-number { font-size: 0.75rem; font-weight: 600 }

.place {
  position: absolute;
  bottom: 100%;
  left: 55%;
  rotate: -45deg;
  transform-origin: 0 100%;
  font-size: 0.72rem;
  line-height: 1;
  white-space: nowrap;
}

.marker {
  grid-row: 2;
  display: grid;
  place-items: center;
  width: 100%;
  height: 100%;
  border-radius: 4px;
  color: var(--primary-text);
  cursor: pointer;
}

.marker:hover { background: var(--secondary) }
.marker[aria-pressed="true"] { background: var(--brass); color: var(--navy) }
.marker.drill { grid-row: 3 }
.marker.clock { grid-row: 4 }
.shift { font-size: 0.7rem; font-weight: 700 }

@media (max-width: 40rem) {
  .place { left: 85%; rotate: -90deg; font-size: 0.62rem }
  .day-number { font-size: inherit }
  .shift { font-size: 0.5rem; letter-spacing: -0.05em }
}
