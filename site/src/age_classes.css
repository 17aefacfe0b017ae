section { --plot-height: clamp(4rem, 28vh - 8.75rem, 9rem); display: grid; gap: 0.25rem }
section :global(.plot) { color: color-mix(in srgb, var(--survival) 70%, var(--paper)) }

.today { color: var(--muted-foreground) }

#cohort::before {
  content: "";
  display: inline-block;
  width: 0.4em;
  height: 0.9em;
  margin-right: 0.45em;
  border-radius: 2px 2px 0 0;
  background: var(--eggs);
  vertical-align: -0.1em;
}
