.bays {
  display: grid;
  grid-template-columns: auto repeat(2, minmax(0, 1fr));
  align-items: center;
  gap: 0.35rem 0.4rem;
}

span, .vacant { color: var(--muted-foreground) }
select { width: 100%; min-width: 0 }
.vacant { border-style: dashed }
