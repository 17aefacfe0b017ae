/*
 * crowding.stet works out which points would overlap without measuring the page, so it has its own
 * copy of some sizes here. Each is marked "crowding", with its name there. Change the two together,
 * or a finger on one point can take another.
 */

section { gap: 0.35rem; padding-block: 0.75rem 0.6rem }

/* crowding: the least heights are shortest_plot, at 16 pixels to a rem. */
.survival { --tone: var(--survival); --plot-height: clamp(12rem, 25vh, 20rem) }
.breeding { --tone: var(--eggs); --plot-height: clamp(8rem, 17vh, 13rem) }

header {
  display: flex;
  flex-wrap: wrap;
  align-items: center;
  justify-content: space-between;
  gap: 0.5rem 1rem;
}

hgroup { display: grid; gap: 0 }
section :global(.plot) { color: var(--tone); container-type: inline-size }
.guide { font-size: 0.78rem; text-align: center }
.planned { color: var(--protected) }

.point { --size: 24px; position: absolute; inset-block: 0; border-left: 1px solid transparent }

/*
 * Handles are larger than their marks, so they can overlap. These layers decide which is taken, from
 * the top down, and a handle has to stay out of a stacking context of its own for that:
 *   4. a circle or an arrow itself, which never lies over another's middle
 *   3. the selected dot's handle
 *   2. any other dot's
 *   1. the middle strip of a handle, which is no wider than circles are apart
 */
.handle {
  position: absolute;
  display: grid;
  width: var(--size);
  height: var(--size);
  margin-left: calc(var(--size) / -2);
  border-radius: 50%;
  cursor: ns-resize;
  touch-action: none;
  justify-content: center;
}

.handle::before { content: ""; z-index: 4; transition: scale 120ms }
.handle:is(:hover, :focus-visible, :active)::before { scale: 1.3 }

/* crowding: this strip is circle_size.across wide, which is 2.5% of the plot on each side. */
.handle::after {
  content: "";
  position: absolute;
  z-index: 1;
  inset: 0 max(0px, 50% - 2.5cqw);
  border-radius: 50%;
}

.best { bottom: calc(var(--at) - var(--size) / 2); align-content: center; cursor: grab }
.best:active { cursor: grabbing }

/* crowding: a circle has to fit in circle_size.up of the shortest plot. */
.best::before {
  width: min(14px, 6cqw);
  aspect-ratio: 1;
  border: 3px solid var(--tone);
  border-radius: 50%;
  background: var(--paper);
}

.selected { border-left: 1px dashed color-mix(in srgb, var(--tone) 55%, transparent) }
.selected .best::before { background: var(--tone) }

/*
 * The arrows stand clear of the circle, so that each can be grabbed however close the estimates are.
 * crowding: half the largest --size, less these 2 pixels, is arrow_clearance.
 */
.high { bottom: max(var(--at), var(--best) + var(--size) / 2 - 2px); align-content: end }
.low {
  bottom: calc(min(var(--at), var(--best) - var(--size) / 2 + 2px) - var(--size));
  align-content: start;
}

/* crowding: the height is arrow_height, and no arrow may be wider than a circle. */
:is(.high, .low)::before { width: min(12px, 6cqw); height: 8px; background: var(--tone); opacity: 0.7 }
.high::before { clip-path: polygon(50% 0, 100% 100%, 0 100%) }
.low::before { clip-path: polygon(0 0, 100% 0, 50% 100%) }

/* A crowded point is a small dot, whose handle stops halfway to its neighbor's. */
.crowded { width: var(--room); pointer-events: none }
.crowded .handle { pointer-events: auto }

.crowded .best {
  z-index: 2;
  width: min(100%, var(--size));
  margin-left: 0;
  border-radius: 0;
  translate: -50%;
  grid-template-columns: 100%;
}

.crowded .best::before {
  width: clamp(4px, 75%, 8px);
  border: none;
  background: var(--tone);
  justify-self: center;
}

.crowded .best:hover::before { scale: 2 }

/* The selected one stands out, but is narrow enough for a mouse to reach the next. */
.crowded.selected .best { z-index: 3; width: clamp(10px, 100%, var(--size)) }
.crowded.selected .best::before { width: 10px; outline: 2px solid var(--paper); scale: 1 }

@media (pointer: coarse) {
  /* crowding: this is the largest --size, which sets arrow_clearance. */
  .point { --size: 30px }

  /*
   * The selected dot's handle stops short of the next dot's middle, unless that's under 8 pixels off,
   * too near to aim at. Here 100% is the distance to that dot. CSS can't test a length, so the
   * shortfall is multiplied up. It's vast if the dot is too near, and negative if it isn't, so the
   * width is either the full size or the one that stops short.
   */
  .crowded.selected .best {
    --stopping-short: 150%;
    --vast-if-too-near: calc((8px - 100%) * 1000);
    width: min(max(var(--stopping-short), var(--vast-if-too-near)), var(--size));
  }
}
