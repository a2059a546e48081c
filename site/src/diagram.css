.diagram { margin: 0; border: 1px solid var(--border); border-radius: var(--radius); background: var(--card); overflow: hidden }
.diagram :global(.zoomable-frame) { background: none }
figcaption { padding: 0.5rem 1rem; border-top: 1px solid var(--border); color: var(--muted-foreground); font-size: 0.8125rem }

/* The room at the bottom is for the zoom buttons. */
svg { display: block; box-sizing: content-box; width: 100%; height: auto; padding-block: 0.5rem 2.75rem }

.link-line { fill: none; stroke: var(--muted-foreground); stroke-opacity: 0.45; stroke-width: 1.5 }
.link-line.bad { stroke: var(--bad); stroke-opacity: 0.85; stroke-width: 2 }
.link-label {
  fill: var(--foreground);
  stroke: var(--card);
  stroke-width: 7;
  stroke-linejoin: round;
  paint-order: stroke;
  font-size: 11.5px;
  text-anchor: middle;
  dominant-baseline: middle;
}

.box {
  display: grid;
  grid-template-columns: minmax(0, 1fr) auto;
  align-content: center;
  box-sizing: border-box;
  height: 100%;
  padding-inline: 12px;
  border: 1px solid var(--input);
  border-radius: 5px;
  background: var(--card);
  color: var(--foreground);
  font-size: 13px;
  line-height: 1.25;
  overflow-wrap: anywhere;
  text-decoration: none;
  outline-offset: -3px;
}
.box.report { border-radius: 18px }
.box.bad { border-color: var(--bad); background: var(--bad-tint) }
.box.current, .box:hover { padding-inline: 10px; border-width: 3px }
.name { font-weight: 600 }
.days { grid-column: 1 / -1; color: var(--good) }
/* A run stays on one line, unless it's too long for any. */
.days > span { display: inline-block; text-wrap: balance }
.bad .days { color: var(--bad); font-weight: 600 }
.star { color: #e0a010 }

/* A phone shows the whole diagram very small, so it needs room to zoom in. */
@media (width < 40rem) { svg { min-height: 16rem } }
