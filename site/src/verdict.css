.verdict {
  display: grid;
  grid-template-columns: 1fr auto;
  align-items: baseline;
  gap: 0.1rem 1rem;
  padding: 0.9rem 1.25rem 0.25rem;
}

.declining, .doomed { --tone: #ffb49e }
.steady { --tone: #ffe29a }
.recovering { --tone: #9ff0c8 }

.premise { grid-column: 1 / -1; font-size: 0.8rem; opacity: 0.85 }
h2 { color: var(--tone); font-size: 1.75rem; line-height: 1.15 }

.rate { font-size: 0.85rem; text-align: right }
.rate strong { color: var(--tone); font-size: 1.6rem; font-variant-numeric: tabular-nums }

/* There's always room for the longest sentence, so that the charts stay still during a drag. */
#pace, .roomy::after { grid-area: 3 / 1; min-height: 2.7em; font-size: 0.85rem; line-height: 1.35 }

.roomy::after {
  content: "Eventually the population doubles every 100 years. On the low estimates the adults first fall below one, in 100 years.";
  visibility: hidden;
}

dl { display: grid; gap: 0; margin: 0; font-size: 0.85rem; line-height: 1.35 }
dl div { display: flex; justify-content: end; gap: 0.5rem }
dt { color: inherit; opacity: 0.85 }
dd { min-width: 3.3em; margin: 0; font-variant-numeric: tabular-nums; text-align: right }

.bar {
  position: fixed;
  z-index: 2;
  inset: auto 0 0;
  display: none;
  align-items: baseline;
  justify-content: space-between;
  padding: 0.55rem 1rem max(0.55rem, env(safe-area-inset-bottom));
  background: var(--deep-sea);
  color: var(--foam);
  font-size: 0.85rem;
}

.bar :is(b, strong) { color: var(--tone); font-size: 1.2rem; font-variant-numeric: tabular-nums }
.bar b { font-family: var(--font-heading) }

@media screen and (width < 60rem) {
  .bar { display: flex }
}
