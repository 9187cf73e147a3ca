#seats { outline: none; gap: 0.5rem }
#seats:focus-visible { outline: 2px solid var(--foreground) }
ul { display: grid; grid-template-columns: repeat(auto-fill, minmax(min(15rem, 100%), 1fr)); gap: 0.4rem; margin: 0; padding: 0; list-style: none }
.seat { display: flex; align-items: center; gap: 0.6rem; margin: 0; padding: 0.3rem 0.2rem 0.3rem 0.6rem; border: 1px solid var(--border); border-radius: 0.5rem }
.seat > :global(:not(div)) { flex: none }
/* The mark has a place beside the name, so that the rows keep their height when a drag brings it on. */
.seat > div { flex: 1; min-width: 0; display: grid; grid-template-columns: minmax(0, 1fr) auto; align-items: center; column-gap: 0.3rem }
strong { overflow-wrap: anywhere; line-height: 1.4rem }
small { grid-area: 2 / 1 / auto / -1; color: var(--muted-foreground); font-variant-numeric: tabular-nums }
.badge { grid-area: 1 / 2 }
