figure { --plot-height: 11rem; display: grid; gap: 0.25rem; margin: 0 }
figcaption { margin: 0; text-align: center }

.trace { color: var(--ink) }

.decline {
  position: absolute;
  inset: auto 0 0;
  border-top: 1px solid var(--foreground);
  background: color-mix(in srgb, var(--unprotected) 7%, transparent);
}

.decline span {
  position: absolute;
  right: 0.4rem;
  bottom: 0.15rem;
  color: var(--unprotected);
  font-size: 0.72rem;
}

.crossing {
  position: absolute;
  padding: 0 0.35rem;
  border-radius: 1rem;
  background: var(--ink);
  color: var(--paper);
  font-size: 0.72rem;
  font-weight: 600;
  translate: -50% 50%;
}

.legend {
  display: flex;
  flex-wrap: wrap;
  gap: 0 1rem;
  margin: 0;
  padding: 0;
  font-size: 0.8rem;
  list-style: none;
}

.legend li { min-width: 0; margin: 0; overflow-wrap: anywhere }

.legend li::before {
  content: "";
  display: inline-block;
  width: 1rem;
  margin-right: 0.35rem;
  border-top: 3px solid var(--ink);
  vertical-align: 0.25em;
}
