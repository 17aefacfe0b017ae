li {
  display: grid;
  grid-template-columns: repeat(auto-fit, minmax(min(17rem, 100%), 1fr));
  gap: 0.5rem 1.5rem;
  margin: 0;
  padding: 0.8rem 0;
  border-top: 1px solid var(--rule);
}

.about { display: grid; align-content: start; justify-items: start; gap: 0.1rem }

.heading { display: flex; align-items: center; gap: 0.25rem }
.heading button { flex: none; margin-block: -0.3rem }
h3 { overflow-wrap: anywhere }
.years { white-space: nowrap }

h3::before {
  content: "";
  display: inline-block;
  width: 0.7em;
  height: 0.7em;
  margin-right: 0.45em;
  border-radius: 50%;
  background: var(--ink);
}

.finding {
  --tone: var(--survival);
  margin: 0.15rem 0;
  padding: 0.05rem 0.6rem;
  border-radius: 1rem;
  background: color-mix(in srgb, var(--tone) 11%, transparent);
  color: var(--tone);
  font-size: 0.85rem;
  font-weight: 600;
}

.insufficient { --tone: var(--unprotected) }

.plan { display: grid; align-content: start; gap: 0.25rem }
.caption { display: flex; align-items: baseline; justify-content: space-between }
.effort { font-size: 0.9rem }
.effort strong { color: var(--ink); font-size: 1.1rem; font-variant-numeric: tabular-nums }

/* Every track stands for 0 to 100%. The slider covers what's possible, and the rest is hatched. */
.track {
  --thumb: 18px;
  --tint: color-mix(in srgb, var(--ink) 25%, var(--paper));
  --percent: calc((100% - var(--thumb)) / 100);
  --reach: calc(var(--thumb) + var(--maximum) * var(--percent));
  --filled: calc(var(--thumb) / 2 + var(--effort) * var(--percent));
  position: relative;
  height: 28px;
}

.track::before {
  content: "";
  position: absolute;
  inset: 10px 0;
  border-radius: 4px;
  background:
    linear-gradient(to right, var(--ink) var(--filled), var(--tint) 0 var(--reach), transparent 0),
    repeating-linear-gradient(135deg, var(--rule) 0 2px, transparent 0 5px);
}

input {
  position: absolute;
  width: var(--reach);
  min-width: 0;
  height: 100%;
  margin: 0;
  padding: 0;
  background: none;
  overflow: visible;
  clip-path: none;
  appearance: none;
  cursor: pointer;
}

input::-webkit-slider-runnable-track { height: var(--thumb); background: none }
input::-moz-range-track { background: none }

input::-webkit-slider-thumb {
  width: var(--thumb);
  height: var(--thumb);
  margin: 0;
  border: 4px solid var(--ink);
  border-radius: 50%;
  background: var(--paper);
  box-shadow: none;
  clip-path: none;
  appearance: none;
}

input::-moz-range-thumb {
  box-sizing: border-box;
  width: var(--thumb);
  height: var(--thumb);
  border: 4px solid var(--ink);
  border-radius: 50%;
  background: var(--paper);
  box-shadow: none;
}

.mark {
  position: absolute;
  inset-block: 2px;
  left: calc(var(--thumb) / 2 + var(--least) * var(--percent) - 1px);
  border-left: 2px solid var(--foreground);
  pointer-events: none;
}

.shortcuts { display: flex; flex-wrap: wrap; align-items: center; gap: 0 0.5rem; min-height: 2rem }
