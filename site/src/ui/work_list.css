.passages { display: flex; flex-wrap: wrap; gap: 0.25rem 1.5rem; margin: 0.75rem 0 0; padding: 0; font-size: 0.85rem; list-style: none }
.passages li { margin: 0 }
