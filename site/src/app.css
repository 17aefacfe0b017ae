.page {
  display: grid;
  grid-template: "header outlook" auto "main outlook" 1fr / minmax(0, 1fr) clamp(23rem, 35vw, 30rem);
  align-items: start;
  gap: 0.9rem 1.25rem;
  max-width: 88rem;
  margin: auto;
  padding: 1rem 1.5rem 3rem;
}

header { display: grid; grid-area: header; grid-template-columns: minmax(0, 1fr); gap: 0.25rem }
h1 { font-size: clamp(1.6rem, 3vw, 2.2rem); line-height: 1.15 }
.lede { color: var(--muted-foreground) }

main { grid-area: main }
main, .curves, .results { display: grid; grid-template-columns: minmax(0, 1fr); gap: 0.9rem }

/* In one column, the outlook comes between the curves and the protections. */
@media (width < 60rem) {
  .page {
    grid-template: "header" "curves" "outlook" "results" / minmax(0, 1fr);
    padding: 1rem 0.6rem 4.5rem;
  }

  header { padding-inline: 0.4rem }
  main { display: contents }
  .curves { grid-area: curves }
  .results { grid-area: results }
}
