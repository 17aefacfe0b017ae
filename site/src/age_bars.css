.bars { fill: currentColor }
.marked { fill: var(--eggs) }

/* Each column is the plot's full height, so that even a tiny bar is easy to point at. */
.column { position: absolute; inset-block: 0; translate: -50% }
.column:is(:hover, :focus-visible) { background: color-mix(in srgb, currentColor 18%, transparent) }
