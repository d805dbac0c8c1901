#limits > header { display: flex; align-items: baseline; justify-content: space-between }
label { grid-template-columns: 1fr auto; gap: 0 0.5rem; margin-top: 0.4rem; font-weight: normal }
strong { white-space: nowrap; font-variant-numeric: tabular-nums }
input { grid-column: 1 / -1; width: 100% }
