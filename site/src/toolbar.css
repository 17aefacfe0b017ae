.toolbar {
  display: flex;
  flex-wrap: wrap;
  align-items: center;
  justify-content: space-between;
  gap: 0.3rem 1rem;
  margin-top: 0.4rem;
}

.segmented { background: color-mix(in srgb, var(--rule) 70%, transparent) }
.actions { display: flex; gap: 0.15rem }
.hint { flex-basis: 100% }

@media (width < 30rem) {
  .segmented { flex-basis: 100% }
  .segmented button { flex: auto; padding-inline: 0.3rem; font-size: 0.8rem }
  .actions { order: 1; margin-left: auto }
}
