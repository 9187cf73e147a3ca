#graph { display: block; width: 100%; user-select: none; overflow: visible; outline: none }
#graph:focus-visible { outline: 2px solid var(--foreground); outline-offset: 2px; border-radius: 4px }
#graph :global(.suggested) { fill: none; stroke: var(--suggested); stroke-width: 1.5; stroke-dasharray: 2 3 }

.legend { display: flex; flex-wrap: wrap; gap: 0.1rem 0.9rem; margin: 0; padding: 0; list-style: none }
.legend li { display: flex; align-items: center; gap: 0.35rem; margin: 0; font-size: 0.75rem; color: var(--muted-foreground) }
.legend li::before { content: ""; width: 1rem }
.key-measured::before { border-top: 2px solid var(--measured) }
.key-seat::before { border-top: 1px solid var(--measured); opacity: 0.6 }
.key-corrected::before { border-top: 3px solid var(--corrected) }
.key-target::before { border-top: 2px dashed var(--target) }
.key-error::before { height: 0.7rem; background: linear-gradient(var(--too-loud) 50%, var(--too-quiet) 50%) }
.key-dip::before { height: 0.7rem; background: repeating-linear-gradient(135deg, #c9b8ff90 0 1.5px, transparent 0 4px) }
.key-combined::before { border-top: 2px solid var(--foreground) }
