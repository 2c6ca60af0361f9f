svg { width: 100%; max-height: 14rem }
line { stroke: color-mix(in srgb, var(--foreground) 15%, transparent) }
text { font-size: 17px; font-weight: 600 }
circle { opacity: 0.7 }
figcaption { margin: 0; color: var(--muted-foreground); font-size: 1rem }

.tick { fill: var(--muted-foreground); font-weight: 400; text-anchor: middle }
.ignored { fill: var(--tint) }
.cut { stroke: var(--ink); stroke-width: 3 }
.intended { fill: var(--muted-foreground) }
.stray { fill: var(--ink) }
