.class-card {
  display: grid;
  grid-template-columns: auto minmax(0, 1fr);
  align-items: center;
  gap: 0.4rem 0.75rem;
  padding: 0.4rem 0.75rem 0.7rem;
  border: 1px solid var(--border);
  border-radius: 10px;
  background: var(--card);
}

.class-card > span { color: var(--muted-foreground) }

header { grid-column: 1 / -1; display: flex; align-items: center; gap: 0.5rem; margin-right: -0.4rem }
h3 { display: flex; flex: 1; align-items: center; gap: 0.45rem; margin: 0; font-size: 0.95rem }

.control { display: flex; align-items: center; gap: 0.4rem; min-height: 1.75rem }
.control input[type="range"] { flex: 1; min-width: 0 }
.control label { margin-left: auto; white-space: nowrap }

.pitch { min-width: 2.6rem; text-align: right }
.rows { min-width: 1.5rem; text-align: center }
.blocking { grid-column: 2; justify-self: start }
