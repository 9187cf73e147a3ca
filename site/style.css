@import "stet/look";

@palette { color: #f5b544; gray: cool }

:root {
  --font-size: 0.875rem;
  --screen: #0a0e14;
  --measured: #7d8aa0;
  --corrected: #ffd37a;
  --target: #6fe3c1;
  --suggested: #9fd0ff;
  --too-loud: #ff6b5770;
  --too-quiet: #4f9dff60;
  --hatch: #c9b8ff38;
}

/* The page is centered, so it would move sideways when a change takes its scroll bar away. */
html { scrollbar-gutter: stable }

.app { max-width: 92rem; margin-inline: auto; padding: 0.9rem 1.25rem 2rem }

.top { display: flex; flex-wrap: wrap; align-items: center; gap: 0.75rem; margin-bottom: 0.9rem }
.top > svg { width: 2rem; height: 2rem; color: var(--corrected) }
.top hgroup { flex: 1 1 14rem }
.top h1 { font-size: 1.2rem; margin: 0 }
.top p { margin: 0; font-size: 0.8rem }
.top > .row { --gap: 0.5rem }
.app > .alert { margin: 0 0 0.75rem }

main { display: grid; grid-template-columns: minmax(0, 1fr) 19rem; gap: 0.75rem; align-items: start }
.work, .controls { display: grid; grid-template-columns: minmax(0, 1fr); gap: 0.75rem }

.panel {
  display: grid;
  grid-template-columns: minmax(0, 1fr);
  align-content: start;
  gap: 0.7rem;
  padding: 0.8rem 0.9rem;
  background: var(--card);
  border: 1px solid var(--border);
  border-radius: 0.75rem;
}
.panel > header { display: flex; flex-wrap: wrap; align-items: center; justify-content: space-between; gap: 0.4rem 1rem }
.panel h2 { margin: 0; font-size: 0.9rem; overflow-wrap: anywhere }
.panel p { margin: 0 }
.hint { font-size: 0.75rem; color: var(--muted-foreground) }
.two-buttons { display: grid; grid-template-columns: 1fr 1fr; gap: 0.5rem }

/* Without room for a column of controls, the suggestion goes right under the graph. */
@media (width < 68rem) {
  main { grid-template-columns: repeat(auto-fit, minmax(min(21rem, 100%), 1fr)); align-items: stretch }
  .work, .controls { display: contents }
  .work > *, .advice { grid-column: 1 / -1 }
  .figures, .graph, .advice { order: -1 }
  #settings { order: 1 }
}

@media (width < 44rem) {
  .app { padding-inline: 0.5rem }
  .top > .row { width: 100% }
  .top > .row > :not(.icon) { flex: 1 }
  .panel { padding-inline: 0.65rem }
}
