#filters { outline: none }
#filters :global(:is(tr, th, td)) { --row-background: transparent; background: none }
#filters :global(td) { padding-block: 0.25rem }
#filters :global(tr:has(.selected)) { background: #ffffff0d }
.row { --gap: 0.4rem }
/* Where it fits, the warning shares the heading's line, so that the rows don't move when it shows. */
#boost-warning { margin-inline-end: auto }
#boost-warning p { display: flex; align-items: center; gap: 0.4rem }
.switch { display: flex; align-items: center; gap: 0.6rem }
.input, select { width: 7.5rem }
.input input { min-width: 0; font-variant-numeric: tabular-nums }
.input:has(:invalid) { outline: 2px solid var(--destructive) }

.dot {
  display: grid;
  place-items: center;
  width: 1.4rem;
  height: 1.4rem;
  border-radius: 50%;
  background: hsl(var(--hue) 85% 68%);
  color: var(--screen);
  font-size: 0.75rem;
  font-weight: 700;
}
.dot.off { background: var(--measured) }

/* On a phone each filter takes two lines, where the table's own cards would take six. */
@media (width < 50rem) {
  #filters :global(:is(table, tbody, td)) { display: block; min-width: 0; width: auto; height: auto }
  #filters :global(:is(thead, colgroup, td:has(.width))) { display: none }
  #filters :global(tr:has(.switch)) {
    display: grid;
    grid-template-columns: repeat(3, minmax(0, 1fr));
    align-items: center;
    gap: 0.4rem;
    height: auto;
    padding: 0.6rem 0.25rem;
    border-top: 1px solid var(--border);
  }
  #filters :global(tr:has(.switch) td) { padding: 0; border: 0; box-shadow: none }
  #filters :global(td:has(button)) { grid-area: 1 / 3; justify-self: end }
  .input, select { width: 100% }
}
