.own-curve { fill: hsl(var(--hue) 85% 65% / 0.22); stroke: hsl(var(--hue) 85% 65% / 0.45) }
.own-curve.selected { fill: hsl(var(--hue) 85% 65% / 0.42) }
.combined { fill: none; stroke: var(--foreground); stroke-width: 2; stroke-linejoin: round }
.headroom line { stroke: var(--corrected); stroke-dasharray: 2 4; opacity: 0.7 }
.headroom text { fill: var(--corrected); font-size: 11px }
