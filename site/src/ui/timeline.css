ol { display: grid; grid-template-columns: auto minmax(0, 1fr) auto; gap: 1rem 0.75rem; margin: 1rem 0; padding: 0 }

.phase { display: grid; grid-column: 1 / -1; grid-template-columns: subgrid; align-items: center; margin: 0 }
.dates { text-align: right; font-variant-numeric: tabular-nums }

.days { display: flex; gap: 1px; height: 1.5rem; print-color-adjust: exact }
.days span { flex: 1; border-radius: 2px; background: var(--secondary) }
.days .busy { background: var(--primary) }

.back-in-service { margin: 0; padding-top: 0.75rem; border-top: 1px solid var(--border); font-weight: 700 }
