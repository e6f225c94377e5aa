.sheet { display: grid; grid-template-columns: repeat(auto-fit, minmax(min(22rem, 100%), 1fr)); gap: 1.25rem 2rem }

section { min-width: 0; margin: 0; break-inside: avoid }
.seating, .empty { grid-column: 1 / -1 }

h2 { margin: 0 0 0.5rem; font-size: 1.05rem }
header { display: flex; align-items: baseline; justify-content: space-between; gap: 1rem }
.wear { margin: 0 }

.totaled :global(tbody tr:last-child) { font-weight: 700 }
