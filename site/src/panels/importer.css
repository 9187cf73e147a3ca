.importer { width: 44rem; max-width: calc(100vw - 1.5rem); --code-min-height: 11rem; --code-max-height: 11rem }
.stack { --gap: 0.7rem }
footer { --gap: 0.4rem }
h2, p { margin: 0 }
#summary { display: grid; gap: 0.3rem; min-height: 1.4rem }
svg { width: 100%; background: var(--screen); border-radius: 0.4rem }
polyline { fill: none; stroke: var(--corrected); stroke-width: 1.5 }
