section :global([role="tabpanel"]) { padding: 0 }
section :global(.plot) { color: var(--survival) }

.breakdown { display: grid; gap: 0.5rem }
.meaning { min-height: 2.8em; font-size: 0.9rem; line-height: 1.4 }

dl { display: grid; grid-template-columns: repeat(3, minmax(0, 1fr)); gap: 0.5rem; margin: 0 }
dl div {
  display: grid;
  align-content: space-between;
  padding: 0.5rem 0.8rem;
  border: 1px solid var(--rule);
  border-radius: var(--radius);
}

dt { color: var(--muted-foreground); font-size: 0.8rem }
dd { margin: 0; font-size: 1.25rem; font-weight: 600; font-variant-numeric: tabular-nums }
dd small { font-size: 0.8rem; font-weight: 400 }

dl .top {
  border-color: var(--survival);
  background: color-mix(in srgb, var(--survival) 8%, transparent);
}

@media (width < 30rem) {
  section :global([role="tab"]) {
    flex: 1;
    height: auto;
    padding-block: 0.3rem;
    font-size: 0.85rem;
    white-space: normal;
  }
  dl div { padding-inline: 0.5rem }
  dd { font-size: 1rem }
}
