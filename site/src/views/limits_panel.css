#limits > header { display: flex; align-items: baseline; justify-content: space-between }

label {
  display: flex;
  flex-wrap: wrap;
  justify-content: space-between;
  gap: 0 0.3rem;
  margin-top: 0.4rem;
  font-weight: normal;
}

strong { white-space: nowrap; font-variant-numeric: tabular-nums }
input { width: 100% }
