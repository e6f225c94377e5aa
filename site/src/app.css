.top {
  display: flex;
  align-items: center;
  gap: 1rem;
  min-height: 3.25rem;
  padding: 0 1.25rem;
  background: var(--night);
  color: var(--foreground);
}

.top p { margin: 0 }
h1 { display: flex; align-items: center; gap: 0.5rem; margin: 0; font-size: 1.15rem; white-space: nowrap }
.actions { display: flex; gap: 0.4rem; margin-left: auto }

main { display: flex; flex-direction: column; gap: 1rem; min-width: 0; padding: 1rem 1.25rem }

.wishes { background: var(--sidebar) }

/* On a wide screen the wishes scroll by themselves, so the map stays in sight. */
@media screen and (min-width: 62rem) {
  .app {
    display: grid;
    grid-template: auto minmax(0, 1fr) / 23.5rem minmax(0, 1fr);
    height: 100dvh;
  }

  .top { grid-column: 1 / -1 }
  .wishes { border-right: 1px solid var(--border) }
  .wishes, main { position: relative; overflow-y: auto }
}

/* On a narrower one the wishes come between the map and the details. */
@media screen and (width < 62rem) {
  .app { display: flex; flex-direction: column; gap: 1rem; padding: 0 0.75rem 1rem }
  .top, .wishes { margin-inline: -0.75rem }
  .top { padding-inline: 0.75rem }
  main { display: contents }
  .wishes { order: 1; border-block: 1px solid var(--border) }
  main > :global(.details) { order: 2 }
}

@media screen {
  .letterhead { display: none }
}

@media print {
  .top, .wishes, main :global([role="tablist"]) { display: none }
  main { padding: 0; zoom: 0.68 }
  h1 { font-size: 1.8rem; white-space: normal }
}
