.calendar, .duties, .rests { position: relative }
.calendar { height: 3.9rem }

.calendar-day {
  container-type: inline-size;
  display: grid;
  align-content: center;
  justify-items: center;
  border-left: 1px solid var(--input);
  background: var(--muted);
}

.calendar-day strong {
  display: flex;
  align-items: center;
  gap: 0.2rem;
  font-size: 1.05rem;
  white-space: nowrap;
}

@container (max-width: 5.4rem) {
  .calendar-day strong { font-size: 0.8rem }
}

.day-name {
  max-width: 100%;
  overflow: hidden;
  color: var(--muted-foreground);
  text-overflow: ellipsis;
  white-space: nowrap;
}

.hours { position: relative; height: 1.3rem; margin-block: -0.3rem -0.4rem }
.hour { container-type: inline-size; top: 75%; border-left: 1px solid var(--input) }
.hour.sixth { border-color: var(--muted-foreground) }

.hour span {
  position: absolute;
  bottom: 100%;
  translate: -50% 0;
  color: var(--muted-foreground);
  font-size: 0.65rem;
  line-height: 1.3;
}

/* Narrow hours are named every three, and then every six. */
@container (max-width: 1.1rem) {
  .hour:not(.third) span { display: none }
}

@container (max-width: 0.4rem) {
  .hour:not(.sixth) span { display: none }
}

.duties { height: 2.3rem; margin-bottom: 2px }
.rests { height: 1.4rem }

.duty, .rest {
  container-type: inline-size;
  display: grid;
  align-items: center;
  overflow: hidden;
  border-radius: 3px;
  line-height: 1.1;
  text-align: center;
}

.duty {
  background: var(--tone);
  box-shadow: inset 0 0 0 0.5px var(--card);
  color: light-dark(#fff, #08121a);
  font-size: 0.68rem;
}

.duty.kind-port { color: #241500 }
.unnamed { background: var(--hatch) }
.duty.unnamed span { display: none }
.rest { background: color-mix(in oklab, var(--brass) 30%, transparent); white-space: nowrap }
.rest.proper { background: var(--success-soft); color: var(--success); font-weight: 600 }

/* A block that's too narrow for its words leaves them to its tooltip. */
@container (max-width: 2.9rem) {
  .duty span { display: none }
}

@container (max-width: 2.7rem) {
  .rest span { display: none }
}

#duty-key { min-height: 2.6rem; align-content: start }
