@import "stet/look";

@palette { color: #a8431c; gray: warm }

:root {
  --font-heading: "Iowan Old Style", "Palatino Linotype", Palatino, Georgia, "Liberation Serif", serif;
  --radius: 8px;
  --paper: light-dark(#f8f2e7, #1a1512);
  --sheet: light-dark(#fffdf8, #241e19);
  --background: var(--sheet);
  --rule: light-dark(#e3d7c2, #41362c);
  --ink: light-dark(#3a2414, #f0e4d2);

  /* Each kind of animal has one color, on the map and in the figures. */
  --seen: light-dark(#41602f, #9cc27f);
  --missing: light-dark(#b3202c, #ff8d8d);
  --not-mustered: light-dark(#6f6a63, #aaa398);
  --stray: light-dark(#c2500a, #ffa35c);
  --transfer: light-dark(#2a6691, #86bde6);
  --tag: #f6c945;
}

body { background: var(--paper) }

@media screen {
  body { min-height: 100dvh }
}

h1, h2, h3 { font-family: var(--font-heading) }
h2 { font-size: 1.3rem }
h3 { font-size: 1.1rem }

.screen { display: grid; grid-template-columns: minmax(0, 1fr); gap: 1.25rem }

.panel {
  display: grid;
  grid-template-columns: minmax(0, 1fr);
  align-content: start;
  gap: 0.85rem;
  padding: 1.25rem;
  border: 1px solid var(--rule);
  border-radius: 12px;
  background: var(--sheet);
}

.panel :is(h2, h3, p) { margin: 0 }
.panel > header { display: flex; flex-wrap: wrap; align-items: start; justify-content: space-between; gap: 0.75rem }
.panel > header > hgroup { flex: 1 1 18rem }
.panel hgroup p { max-width: 46rem; margin-top: 0.2rem; color: var(--muted-foreground) }
.panel.empty { align-content: center; justify-items: center; min-height: 20rem }

.beside-map { display: grid; grid-template-columns: minmax(0, 1fr) 23rem; gap: 1.25rem; align-items: start }

@media (max-width: 62rem) {
  .beside-map { grid-template-columns: minmax(0, 1fr) }
}

@media (max-width: 40rem) {
  .panel { padding: 0.9rem }
}

@media print {
  body { background: none }
  .no-print, figure button { display: none !important }
  .panel { padding: 0; border: 0; background: none }
}
