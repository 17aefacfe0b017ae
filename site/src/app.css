.page {
  display: grid;
  grid-template: "header outlook" auto "main outlook" 1fr / minmax(0, 1fr) clamp(23rem, 35vw, 30rem);
  align-items: start;
  gap: 0.9rem 1.25rem;
  max-width: 88rem;
  margin: auto;
  padding: 1rem 1.5rem 3rem;
}

header { display: grid; grid-area: header; gap: 0.25rem }
h1 { font-size: clamp(1.6rem, 3vw, 2.2rem); line-height: 1.15 }
.lede { color: var(--muted-foreground) }

main { display: grid; grid-area: main; gap: 0.9rem; min-width: 0 }
