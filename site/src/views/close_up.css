.close-up { width: min(68rem, 100vw - 1.5rem); max-width: none }
.heading { display: flex; align-items: start; gap: 0.75rem }
.heading hgroup { flex: 1; display: block }
.heading .badge { margin-top: 0.4rem }
h2 { margin: 0; font: 600 1.6rem/1.2 var(--font-heading) }
h2 small { color: var(--muted-foreground); font: 0.95rem var(--font-sans) }
#extent { margin: 0.2rem 0 0 }
h3 { margin: 0 0 0.4rem; font: 600 1.1rem var(--font-heading) }

ul {
  display: grid;
  grid-template-columns: repeat(auto-fill, minmax(min(26rem, 100%), 1fr));
  gap: 0.25rem 1rem;
  margin: 0;
  padding: 0;
}

li { display: flex; align-items: center; gap: 0.4rem; margin: 0 }

.symbol {
  display: grid;
  flex: none;
  place-items: center;
  width: 1.6rem;
  color: var(--primary-text);
}

@media (max-width: 40rem) {
  .heading { flex-wrap: wrap; row-gap: 0 }
  .heading hgroup { flex-basis: 70% }
  .heading .badge { order: 1 }
}
