.page { display: grid; gap: 0.9rem; max-width: 82rem; margin: auto; padding: 1.25rem 1.5rem 3rem }

h1 { font-size: clamp(1.6rem, 3vw, 2.1rem); line-height: 1.15 }
.lede { color: var(--muted-foreground) }

.species { display: flex; flex-wrap: wrap; align-items: center; gap: 0.5rem 1rem }

main {
  display: grid;
  grid-template-columns: minmax(0, 1fr) clamp(23rem, 35vw, 29rem);
  align-items: start;
  gap: 1.25rem;
}

aside {
  grid-area: 1 / 2;
  border: 1px solid var(--rule);
  border-radius: 14px;
  background: var(--paper);
  overflow: hidden;
}

.sea { background: linear-gradient(var(--deep-sea), var(--shallows)); color: var(--foam) }
.years { display: grid; gap: 0.5rem; padding: 0.8rem 1.25rem }
