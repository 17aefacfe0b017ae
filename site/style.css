@import "stet/look";

@palette { color: #0b7a75 }

:root {
  --font-heading: "Iowan Old Style", "Palatino Linotype", Palatino, Georgia, "Liberation Serif", serif;
  --radius: 10px;

  --sand: light-dark(#f7f2e7, #0e181b);
  --paper: light-dark(#fffdf8, #162428);
  --rule: light-dark(#e6ddca, #2a3d42);
  --deep-sea: #083a44;
  --shallows: #0d6068;
  --foam: #e9f7f2;

  /* The charts' colors. */
  --survival: light-dark(#0b7a75, #4fd1c0);
  --eggs: light-dark(#b0690c, #f0b454);
  --unprotected: light-dark(#c2492f, #f58a70);
  --protected: light-dark(#2160b8, #7fb4ff);
}

body { background: var(--sand) }

h1, h2, h3, p { margin: 0 }
h1, h2 { font-family: var(--font-heading); font-weight: 600; letter-spacing: -0.01em }
h2 { font-size: 1.3rem; line-height: 1.2 }

.panel {
  display: grid;
  grid-template-columns: minmax(0, 1fr);
  gap: 0.75rem;
  min-width: 0;
  padding: 1rem 1.25rem;
  border: 1px solid var(--rule);
  border-radius: 14px;
  background: var(--paper);
}

.hint { color: var(--muted-foreground); font-size: 0.85rem }

h3 { font-family: var(--font-sans); font-size: 0.95rem; font-weight: 600 }
h3 small { color: var(--muted-foreground); font-size: 0.8rem; font-weight: 400 }

/* A protection's color goes by its id. */
.ink-0 { --ink: light-dark(#b0690c, #f0b454) }
.ink-1 { --ink: light-dark(#2160b8, #7fb4ff) }
.ink-2 { --ink: light-dark(#3d7d2c, #8fd477) }
.ink-3 { --ink: light-dark(#8a45b5, #cfa0f0) }
.ink-4 { --ink: light-dark(#c03474, #f590bd) }
.ink-5 { --ink: light-dark(#55606a, #b4c0c8) }

details.panel { display: block }
details.panel > summary {
  padding: 0;
  font-family: var(--font-heading);
  font-size: 1.15rem;
  font-weight: 600;
}

@media (width < 30rem) {
  .panel { padding-inline: 0.8rem }
}
