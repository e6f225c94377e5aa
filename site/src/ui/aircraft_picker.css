/* A survey's names can be of any length. */
select { width: 100%; min-width: 0 }

.survey { display: flex; flex-wrap: wrap; gap: 0.4rem; min-width: 0; outline: none }

.refusal {
  display: grid;
  flex-basis: 100%;
  grid-template-columns: minmax(0, 1fr) auto;
  gap: 0.4rem;
  padding: 0.55rem 0.75rem;
  border-radius: 10px;
  background: var(--destructive-soft);
  color: var(--destructive);
  overflow-wrap: anywhere;
}

ul { grid-column: 1 / -1; display: grid; gap: 0.25rem; margin: 0; padding: 0; list-style: none }
li { margin: 0 }
