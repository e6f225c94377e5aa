.passages { display: flex; flex-wrap: wrap; gap: 0.25rem 1.5rem; margin: 0.75rem 0 0; padding: 0; font-size: 0.85rem; list-style: none }
.passages li { margin: 0 }

.download { display: flex; align-items: center; gap: 0.75rem }
.download p { margin: 0; color: var(--destructive); font-size: 0.85rem }
.download button { flex: none }
