section { gap: 0.35rem; padding-block: 0.75rem 0.6rem }
.survival { --tone: var(--survival); --plot-height: clamp(12rem, 25vh, 20rem) }
.breeding { --tone: var(--eggs); --plot-height: clamp(8rem, 17vh, 13rem) }

header {
  display: flex;
  flex-wrap: wrap;
  align-items: center;
  justify-content: space-between;
  gap: 0.5rem 1rem;
}

hgroup { display: grid; gap: 0 }
section :global(.plot) { color: var(--tone) }
.guide { font-size: 0.78rem; text-align: center }
.planned { color: var(--protected) }

.point { --size: 24px; position: absolute; inset-block: 0; border-left: 1px solid transparent }

.handle {
  position: absolute;
  display: grid;
  width: var(--size);
  height: var(--size);
  border-radius: 50%;
  translate: -50%;
  cursor: ns-resize;
  touch-action: none;
  justify-content: center;
}

.handle::before { content: ""; transition: scale 120ms }
.handle:is(:hover, :focus-visible, :active)::before { scale: 1.3 }

.best { z-index: 1; bottom: calc(var(--at) - var(--size) / 2); align-content: center; cursor: grab }
.best:active { cursor: grabbing }

.best::before {
  width: 14px;
  height: 14px;
  border: 3px solid var(--tone);
  border-radius: 50%;
  background: var(--paper);
}

.selected { border-left: 1px dashed color-mix(in srgb, var(--tone) 55%, transparent) }
.selected .best::before { background: var(--tone) }

/* The arrows stand clear of the circle, so that each can be grabbed however close the estimates are. */
.high { bottom: max(var(--at), var(--best) + var(--size) / 2 - 2px); align-content: end }
.low {
  bottom: calc(min(var(--at), var(--best) - var(--size) / 2 + 2px) - var(--size));
  align-content: start;
}

:is(.high, .low)::before { width: 12px; height: 8px; background: var(--tone); opacity: 0.7 }
.high::before { clip-path: polygon(50% 0, 100% 100%, 0 100%) }
.low::before { clip-path: polygon(0 0, 100% 0, 50% 100%) }

/* A crowded point is a small dot, whose handle stops halfway to its neighbor's. */
.crowded { width: var(--room); pointer-events: none }
.crowded .handle { pointer-events: auto }
.crowded .best { width: min(100%, var(--size)); border-radius: 0; grid-template-columns: 100% }

.crowded .best::before {
  width: clamp(4px, 75%, 8px);
  height: auto;
  border: none;
  aspect-ratio: 1;
  background: var(--tone);
  justify-self: center;
}

.crowded .best:hover::before { scale: 2 }

/* The selected one stands out, but is narrow enough for a mouse to reach the next. */
.crowded.selected .best { z-index: 2; width: clamp(10px, 100%, var(--size)) }
.crowded.selected .best::before { width: 10px; outline: 2px solid var(--paper); scale: 1 }

@media (pointer: coarse) {
  .point { --size: 30px }
  .crowded.selected .best { width: var(--size) }
}
