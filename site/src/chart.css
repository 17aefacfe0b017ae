.chart { padding: 0.5rem 0.6rem 1.5rem 2.6rem }

/* Containment lets the browser lay out one plot without the rest of the page. */
.plot {
  position: relative;
  height: var(--plot-height, 10rem);
  contain: layout size;
  user-select: none;
}

.grid-line { position: absolute; inset-inline: 0; border-top: 1px solid var(--rule) }

.up-label, .across-label {
  position: absolute;
  color: var(--muted-foreground);
  font-size: 0.72rem;
  font-variant-numeric: tabular-nums;
  line-height: 1;
  white-space: nowrap;
}

.up-label { right: calc(100% + 0.4rem); translate: 0 -50% }
.across-label { top: calc(100% + 0.6rem); translate: -50% }

/* A line at the very edge keeps its whole width, and one that leaves the plot is cut off. */
svg {
  position: absolute;
  inset: 0;
  width: 100%;
  height: 100%;
  overflow: visible;
  clip-path: inset(-2px);
  pointer-events: none;
}

.off-the-top {
  position: absolute;
  top: -0.9rem;
  color: var(--foreground);
  font-size: 0.72rem;
  line-height: 0.8rem;
  pointer-events: none;
}

.off-the-top span { background: var(--paper) }

.band { fill: currentColor; opacity: 0.17 }

.line {
  fill: none;
  stroke: currentColor;
  stroke-width: 2.5;
  stroke-linejoin: round;
  vector-effect: non-scaling-stroke;
}

.dashes { stroke-width: 2; stroke-dasharray: 5 4 }

.dot {
  position: absolute;
  width: 11px;
  height: 11px;
  border: 2px solid var(--paper);
  border-radius: 50%;
  background: currentColor;
  translate: -50% 50%;
}
