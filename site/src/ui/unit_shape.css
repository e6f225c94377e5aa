.body { fill: var(--tone) }
.detail { fill: var(--night); opacity: 0.4 }
.symbol { color: var(--night); font-size: 24px }
.outline { fill: transparent }
.traced .outline { stroke: white; stroke-width: 3 }

.frame { fill: none; stroke: var(--tone, currentColor); stroke-width: 1.5 }
.table { fill: var(--foreground) }
.blocked-icon { width: 1.2em }

.cross { stroke: var(--foreground); stroke-width: 2.5; stroke-linecap: round }
.cross.halo { stroke: var(--map-floor); stroke-width: 6 }

[data-tone="removed"] .body { fill-opacity: 0.16; stroke: var(--tone); stroke-width: 1.2 }
[data-tone="removed"] .detail { fill: var(--tone) }
[data-tone="removed"] .symbol { color: var(--tone) }

@media (prefers-reduced-motion: no-preference) {
  .unit { transition: transform 0.25s ease-out }
  .body { transition: fill 0.25s }
}
