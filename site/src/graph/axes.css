.lane { fill: var(--screen) }
.rule { stroke: #ffffff0d }
.rule.major { stroke: #ffffff1c }
.tick, .lane-title { fill: var(--muted-foreground); font-size: 11px }
.level { text-anchor: end; dominant-baseline: middle }
.frequency { text-anchor: middle }
.lane-title { text-anchor: end; font-weight: 600 }
