:global(dialog.population) { width: 44rem }

form { grid-template-columns: minmax(0, 1fr) }
.facts { display: grid; grid-template-columns: 2fr 1fr 1.3fr; align-items: end; gap: 0.75rem }
.facts input { width: 100%; min-width: 0 }

/* A row stays on one line, so that lines can be counted, and a long table scrolls by itself. */
textarea {
  width: 100%;
  height: clamp(7rem, 30vh, 18rem);
  font-family: var(--font-mono, monospace);
  font-size: 0.85rem;
  white-space: pre;
  text-overflow: clip;
  field-sizing: fixed;
}

@media (width < 36rem) {
  .facts { grid-template-columns: 1fr 1.5fr }
  .name { grid-column: 1 / -1 }
}
