section { display: grid; gap: 0.6rem; margin: 0; padding: 1rem }
section + section { border-top: 1px solid var(--border) }

header { display: flex; align-items: center; justify-content: space-between }
h2 { margin: 0; font-size: 1.05rem }

/* An empty one takes no room, but stays for screen readers to watch. */
.mismatch:not(:has(*)) { position: absolute }
.mismatch p { margin: 0; padding: 0.55rem 0.75rem; border-radius: 10px; background: var(--warning-soft); color: var(--warning) }

.classes { display: grid; gap: 0.6rem; outline: none }
.offers { display: flex; flex-wrap: wrap; gap: 0.4rem }
