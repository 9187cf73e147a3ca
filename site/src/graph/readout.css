.readout { pointer-events: none }
line { stroke: #ffffff40 }

text {
  fill: var(--foreground);
  stroke: var(--screen);
  stroke-width: 4;
  stroke-linejoin: round;
  paint-order: stroke;
  font-size: 12px;
  font-variant-numeric: tabular-nums;
  text-anchor: end;
}
