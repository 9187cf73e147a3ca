.figures { display: grid; grid-template-columns: repeat(4, 1fr); gap: 0.75rem; margin: 0 }
.figures .panel { gap: 0; padding-block: 0.55rem }
dt, small { font-size: 0.75rem; font-weight: 400; color: var(--muted-foreground) }
dd { display: grid; margin: 0 }
strong { font-size: 1.45rem; line-height: 1.25; font-variant-numeric: tabular-nums }

@media (width < 44rem) {
  .figures { grid-template-columns: 1fr 1fr; gap: 0.5rem }
}
