section { --plot-height: clamp(5rem, 45vh - 15.5rem, 13rem); display: grid; gap: 0.25rem }

.unprotected { color: var(--unprotected) }
.protected { color: var(--protected) }

/* The margin leaves room for the words along the top of the chart. */
header {
  display: flex;
  align-items: center;
  justify-content: space-between;
  gap: 0.5rem;
  margin-bottom: 0.35rem;
}

header :global(label) {
  display: flex;
  align-items: center;
  gap: 0.4rem;
  color: var(--muted-foreground);
  font-size: 0.8rem;
  font-weight: 400;
}

input { width: 5.5rem; min-height: 1.75rem; padding: 0.1rem 0.45rem; font-size: 0.9rem }
input:invalid { border-color: var(--destructive) }

.now { position: absolute; inset-block: 0; border-left: 1px solid var(--muted-foreground) }

#readout { color: var(--muted-foreground); font-size: 0.85rem; font-variant-numeric: tabular-nums }
