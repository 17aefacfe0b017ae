.toolbar { display: grid; grid-template-columns: minmax(0, 1fr); gap: 0.3rem; margin-top: 0.4rem }
.choices, .open { display: flex; flex-wrap: wrap; align-items: center; gap: 0.3rem }

.segmented {
  flex-wrap: wrap;
  max-width: 100%;
  background: color-mix(in srgb, var(--rule) 70%, transparent);
}

.segmented button { flex: none; max-width: 100%; white-space: normal; overflow-wrap: anywhere }
.actions { display: flex; gap: 0.15rem; margin-left: auto }
.hint { flex: 1 1 18rem; overflow-wrap: anywhere }

@media (width < 30rem) {
  .segmented { flex-basis: 100% }
  .segmented button { flex: auto; padding-inline: 0.3rem; font-size: 0.8rem }
}
