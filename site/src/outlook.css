/* The outlook stays in view, so that every change shows its effect at once. */
aside {
  position: sticky;
  top: 1rem;
  grid-area: outlook;
  max-height: calc(100dvh - 2rem);
  border: 1px solid var(--rule);
  border-radius: 14px;
  background: var(--paper);
  overflow: hidden auto;
}

.sea { background: linear-gradient(var(--deep-sea), var(--shallows)); color: var(--foam) }
.years { display: grid; gap: 0.5rem; padding: 0.8rem 1.25rem }

.summary {
  display: flex;
  align-items: center;
  justify-content: space-between;
  gap: 0.75rem;
  padding: 0.45rem 1.25rem;
  border-bottom: 1px solid var(--rule);
  font-size: 0.85rem;
}

.summary p { min-width: 0; overflow-wrap: anywhere }
.summary button { flex: none }

@media (width < 60rem) {
  aside { position: static; max-height: none }
  .years { padding-inline: 0.8rem }
}
