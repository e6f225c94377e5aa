.map {
  --map-floor: #172b48;
  --map-line: #5b769d;
  padding: 0.75rem 1rem;
  border-radius: 14px;
  background: var(--night);
  color: var(--foreground);
}

header { display: flex; flex-wrap: wrap; align-items: center; justify-content: space-between; gap: 0.5rem 1rem; margin-bottom: 0.5rem }

svg { display: block; width: 100% }

.ribbon { fill: none; stroke: var(--tone); stroke-width: 3; opacity: 0.4 }

.legend { display: flex; flex-wrap: wrap; gap: 0.25rem 1.1rem; margin: 0; padding: 0; list-style: none }
.legend li { display: flex; align-items: center; gap: 0.35rem; margin: 0 }

.ribbon.traced { stroke: white; opacity: 1 }

.story { margin: 0.25rem 0 0; font-size: 0.9rem; text-align: center }

@media print {
  .map {
    --map-floor: #f1f5fa;
    --foreground: var(--night);
    --muted-foreground: #4b5b73;
    border: 1px solid #d5dce6;
    background: none;
  }

  .story, .segmented, .map :global(button) { display: none }
}
