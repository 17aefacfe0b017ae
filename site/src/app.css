.page {
  display: grid;
  grid-template: "header outlook" auto "main outlook" 1fr / minmax(0, 1fr) clamp(23rem, 35vw, 30rem);
  align-items: start;
  gap: 0.9rem 1.25rem;
  max-width: 88rem;
  margin: auto;
  padding: 1rem 1.5rem 3rem;
}

header { display: grid; grid-area: header; gap: 0.25rem }
h1 { font-size: clamp(1.6rem, 3vw, 2.2rem); line-height: 1.15 }
.lede { color: var(--muted-foreground) }

main { display: grid; grid-area: main; gap: 0.9rem; min-width: 0 }

/* The outlook stays in view, so that every change shows its effect at once. */
aside {
  position: sticky;
  top: 1rem;
  grid-area: outlook;
  max-height: calc(100dvh - 2rem);
  border: 1px solid var(--rule);
  border-radius: 14px;
  background: var(--paper);
  overflow: hidden auto;
}

.sea { background: linear-gradient(var(--deep-sea), var(--shallows)); color: var(--foam) }
.years { display: grid; gap: 0.5rem; padding: 0.8rem 1.25rem }
