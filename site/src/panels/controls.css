label, .slider, .range { font-size: 0.78rem; font-weight: 400 }
.pair { display: grid; grid-template-columns: 8fr 7fr; gap: 0.6rem; align-items: end }
input, select { min-width: 0; width: 100% }
input:invalid { outline: 2px solid var(--destructive) }
.slider { display: grid; grid-template-columns: 4.2rem 1fr 4.3rem; gap: 0.3rem; align-items: center }
.range { display: grid; grid-template-columns: auto auto; gap: 0.2rem }
.thumbs { grid-column: 1 / -1 }
.amount { text-align: end; color: var(--muted-foreground); font-variant-numeric: tabular-nums; white-space: nowrap }
