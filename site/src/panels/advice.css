.advice { border-color: color-mix(in srgb, var(--suggested) 40%, transparent); gap: 0.4rem }
h2 { display: flex; align-items: center; gap: 0.4rem; color: var(--suggested) }
#advice { min-height: 4.4rem; transition: opacity 150ms }
#advice.waiting { opacity: 0.4 }
strong { font-size: 1.15rem }
p { color: var(--muted-foreground); font-size: 0.8rem; overflow-wrap: anywhere }
