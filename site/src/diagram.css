.diagram { margin: 0; border: 1px solid var(--border); border-radius: var(--radius); background: var(--card); overflow: hidden }
.diagram :global(.zoomable-frame) { background: none }
figcaption { padding: 0.5rem 1rem; border-top: 1px solid var(--border); color: var(--muted-foreground); font-size: 0.8125rem }

/* The frame fits the window, under the Diagram screen's heading. The zoom buttons have a strip below it, where they cover nothing. */
.diagram :global(.zoomable) {
  box-sizing: content-box;
  height: clamp(11rem, var(--natural-height), 100svh - var(--look-bars) - 18rem);
  padding-bottom: 3rem;
}
.more { display: flex; align-items: center; height: 3rem; margin: -3rem 8rem 0 1rem; font-size: 0.8125rem; font-weight: 550; line-height: 1.25 }

.diagram :global(.zoomable-fit) { width: var(--picture-width) }
svg { display: block; width: 100% }
.measuring svg { visibility: hidden }

.link-line { fill: none; stroke: var(--muted-foreground); stroke-opacity: 0.45; stroke-width: 1.5 }
.link-line.bad { stroke: var(--bad); stroke-opacity: 0.85; stroke-width: 2 }
.link-label {
  fill: var(--foreground);
  stroke: var(--card);
  stroke-width: 7;
  stroke-linejoin: round;
  paint-order: stroke;
  font-size: 11.5px;
  text-anchor: middle;
  dominant-baseline: middle;
}

/* Paper can't be dragged, so it gets the whole diagram. */
@media print {
  .diagram :global(.zoomable-picture) { scale: none !important; translate: none !important }
  .diagram :global(.zoomable) { height: auto; padding: 0 }
  .diagram :global(.zoomable-frame) { container-type: normal }
  .diagram :global(.zoomable-fit) { width: 100% }
  .more, .diagram :global(.zoomable-buttons) { display: none }

  /* A sheet's edge would cut a box in two, so it fits on one, under the Diagram screen's heading. */
  .diagram:not(.tall) { break-inside: avoid }
  svg { height: auto !important; max-height: min(var(--natural-height), 100vh - 20rem) }

  /* That would leave a tall one too small to read. In the flow, it wouldn't begin until the next sheet. */
  .tall :global(.zoomable-picture) { position: relative; width: 100%; aspect-ratio: var(--shape); max-height: var(--natural-height) }
  .tall svg { position: absolute; height: 100% !important; max-height: none }
}
