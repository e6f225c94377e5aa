.top {
  display: flex;
  align-items: center;
  gap: 1rem;
  min-height: 3.25rem;
  padding: 0 1.25rem;
  background: var(--night);
  color: var(--foreground);
}

h1 { display: flex; align-items: center; gap: 0.5rem; margin: 0; font-size: 1.15rem; white-space: nowrap }

main { display: flex; flex-direction: column; gap: 1rem; min-width: 0; padding: 1rem 1.25rem }
