.fields { display: flex; align-items: end; gap: 0.35rem }

.point-list { margin-left: auto }

.fields :global(label), .point-list {
  gap: 0;
  color: var(--muted-foreground);
  font-size: 0.72rem;
  font-weight: 400;
}

input {
  width: 3.6rem;
  min-height: 1.9rem;
  padding: 0.15rem 0.45rem;
  font-size: 0.9rem;
  font-variant-numeric: tabular-nums;
}

select { min-height: 1.9rem; padding-block: 0.15rem; font-size: 0.9rem }
input:invalid { border-color: var(--destructive) }
