.roles { padding-left: 1.1rem }
.scope { display: flex; flex-wrap: wrap; align-items: center; gap: 0.3rem 1rem; min-height: 2.1rem }
.scope h2 { margin: 0; font: 600 1.4rem/1.2 var(--font-heading) }
