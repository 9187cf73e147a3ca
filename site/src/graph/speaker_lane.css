polyline { fill: none; stroke-linejoin: round }
.measured { stroke: var(--measured); stroke-width: 1.25 }
.seat-curve { stroke: var(--measured); stroke-width: 1; opacity: 0.5 }
.target { stroke: var(--target); stroke-width: 1.5; stroke-dasharray: 6 4 }
.corrected { stroke: var(--corrected); stroke-width: 2.25 }
.too-loud { fill: var(--too-loud) }
.too-quiet { fill: var(--too-quiet) }
.unscored { fill: var(--card); opacity: 0.62 }
pattern line { stroke: var(--hatch); stroke-width: 1.5 }
