.map {
  --map-floor: #172b48;
  --map-line: #5b769d;
  padding: 0.75rem 1rem;
  border-radius: 14px;
  background: var(--night);
  color: var(--foreground);
}

header { display: flex; flex-wrap: wrap; align-items: center; justify-content: space-between; gap: 0.5rem 1rem; margin-bottom: 0.5rem }

svg { display: block; width: 100% }

.ribbon { fill: none; stroke: var(--tone); stroke-width: 3; opacity: 0.4 }

.legend { display: flex; flex-wrap: wrap; gap: 0.25rem 1.1rem; margin: 0; padding: 0; list-style: none }
.legend li { display: flex; align-items: center; gap: 0.35rem; margin: 0 }

.ribbon.traced { stroke: white; opacity: 1 }

.story { margin: 0.25rem 0 0; font-size: 0.9rem; text-align: center }

@media screen and (max-width: 44rem) {
  .map { position: relative; margin-inline: -0.75rem; padding: 0.5rem; border-radius: 0; font-size: 0.75rem }
  .legend { gap: 0.25rem 0.6rem }
  .story { height: 2rem; align-content: center; font-size: inherit; line-height: 1rem }

  /* The controls go in a strip below the drawing, where they don't cover it. */
  svg { padding-bottom: 2.75rem }
  .segmented { position: absolute; z-index: 1; bottom: 3rem }
}

/* On a tall phone the map stays in sight while the wishes scroll under it. */
@media screen and (max-width: 30rem) and (min-height: 42rem) {
  .map { position: sticky; z-index: 5; top: 0 }
}

@media print {
  .map {
    --map-floor: #f1f5fa;
    --foreground: var(--night);
    --muted-foreground: #4b5b73;
    border: 1px solid #d5dce6;
    background: none;
  }

  .story, .segmented, .map :global(button) { display: none }

  /* Paper gets the whole map, however it's zoomed on the screen. */
  .map :global(.zoomable-picture) { translate: none !important; scale: none !important }
}
