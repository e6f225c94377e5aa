.figures { display: grid; grid-template-columns: repeat(4, minmax(0, 1fr)); gap: 0.75rem; margin: 0 }

.figures > div {
  padding: 0.7rem 0.9rem;
  border: 1px solid var(--border);
  border-radius: 12px;
  background: var(--card);
}

dt, dd { margin: 0 }
dt, .note { color: var(--muted-foreground) }
.note { font-size: 0.8rem }
.figure { font-size: 1.65rem; font-weight: 700; line-height: 1.25; font-variant-numeric: tabular-nums }

.bar {
  display: flex;
  height: 5px;
  margin-top: 0.35rem;
  overflow: hidden;
  border-radius: 3px;
  background: var(--accent);
  print-color-adjust: exact;
}

.bar span { background: var(--tone) }

.notices { display: grid; gap: 0.5rem }
.notices:not(:has(*)) { margin-top: -1rem }

.notice { display: flex; flex-wrap: wrap; align-items: center; gap: 0.6rem; padding: 0.55rem 0.9rem; border-radius: 10px }
.notice p { flex: 1 1 14rem; margin: 0 }
.problem { background: var(--destructive-soft); color: var(--destructive) }
.strain { background: var(--warning-soft); color: var(--warning) }

/* A short window would otherwise hide the reason why there's no quote. */
.notices:has(.problem) { position: sticky; z-index: 4; bottom: 0 }

/* Several of them would otherwise cover the wishes that they're about. */
@media screen {
  .notices:has(.problem) { flex: none; max-height: 30dvh; overflow-y: auto }
}

@media screen and (width < 62rem) {
  .notices:has(.problem) { order: 3; bottom: 0.5rem }
}

@media screen and (max-width: 44rem) {
  .figures { grid-template-columns: repeat(2, minmax(0, 1fr)) }
  .figure { font-size: 1.35rem }
}
