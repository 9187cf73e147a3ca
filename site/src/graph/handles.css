g { --color: hsl(var(--hue) 85% 68%) }
.handle { cursor: grab; outline: none }
.handle:active { cursor: grabbing }
.touch-area { fill: transparent }
.handle:hover .touch-area { fill: var(--color); opacity: 0.25 }
.handle:focus-visible .touch-area { stroke: var(--foreground); stroke-width: 2 }
.dot { fill: var(--color); stroke: var(--screen); stroke-width: 2 }
text { fill: var(--screen); font-size: 11px; font-weight: 700; text-anchor: middle; dominant-baseline: central }
.off .dot { fill: var(--screen); stroke: var(--measured); stroke-width: 1.5 }
.off text { fill: var(--measured) }
.arm { stroke: var(--color); stroke-width: 1.5 }
.grip { cursor: ew-resize }
.grip rect { fill: var(--color); stroke: var(--screen); stroke-width: 1.5 }

.invitation { cursor: pointer }
.invitation circle { fill: var(--screen); stroke: var(--suggested); stroke-width: 1.5 }
.invitation text { fill: var(--suggested); font-weight: 400 }
.invitation .plus { font-size: 16px }
.invitation:hover circle { fill: var(--suggested) }
.invitation:hover .plus { fill: var(--screen) }
