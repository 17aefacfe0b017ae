.bars { position: absolute; inset: 0 }

/* Each column is the plot's full height, so that even a tiny bar is easy to point at. */
.bar { position: absolute; inset-block: 0; width: var(--width); translate: -50% }
.bar:hover { background: color-mix(in srgb, currentColor 12%, transparent) }

.bar::before {
  content: "";
  position: absolute;
  inset: auto 10% 0;
  height: var(--height);
  border-radius: 2px 2px 0 0;
  background: currentColor;
}

.marked { color: var(--eggs) }
