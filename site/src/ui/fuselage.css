.wing { fill: var(--map-line); opacity: 0.22 }
.hull { fill: var(--map-floor); stroke: var(--map-line); stroke-width: 2 }
.windshield { fill: var(--map-line); opacity: 0.7 }
.track { stroke: var(--map-line); stroke-dasharray: 1 3; opacity: 0.6 }

.exit { fill: var(--muted-foreground) }
.exit rect { opacity: 0.16 }
.exit text { font-size: 11px; letter-spacing: 3px; text-anchor: middle; dominant-baseline: central }
