#filters { outline: none; --background: var(--card) }
#filters :global(td) { padding-block: 0.25rem }
#filters :global(tr:has(.selected)) { --row-background: #ffffff0d }
.row { --gap: 0.4rem }
.switch { display: flex; align-items: center; gap: 0.6rem }
.input, select { width: 7.5rem }
.input input { min-width: 0; font-variant-numeric: tabular-nums }
.input:has(:invalid) { outline: 2px solid var(--destructive) }

.dot {
  display: grid;
  place-items: center;
  width: 1.4rem;
  height: 1.4rem;
  border-radius: 50%;
  background: hsl(var(--hue) 85% 68%);
  color: var(--screen);
  font-size: 0.75rem;
  font-weight: 700;
}
.dot.off { background: var(--measured) }
