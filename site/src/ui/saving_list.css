p { margin: 0 0 0.75rem }

ul { display: grid; grid-template-columns: repeat(auto-fill, minmax(min(20rem, 100%), 1fr)); gap: 0.75rem; margin: 0; padding: 0 }

.saving {
  display: grid;
  grid-template-columns: minmax(0, 1fr) auto;
  gap: 0.1rem 0.75rem;
  margin: 0;
  padding: 0.75rem 0.9rem;
  border: 1px solid var(--border);
  border-radius: 12px;
  background: var(--card);
}

.saving b { grid-column: 1 / -1 }
.saving button { grid-area: 2 / 2 / 4; align-self: end }
.amount { color: var(--success); font-size: 1.2rem; font-weight: 700 }
