figure { margin: 0 }
.map { display: block; width: 100% }

.dots, .hollow { fill: none; stroke-linecap: round }
.dots { stroke-width: 9.5 }
.hollow { stroke: var(--sheet); stroke-width: 5.5 }
.dots.seen { stroke: var(--seen); stroke-width: 6; opacity: 0.8 }
.dots.stray { stroke: var(--stray) }
.dots.missing { stroke: var(--missing) }
.dots.not_mustered { stroke: var(--not-mustered); stroke-width: 8 }

figcaption { display: flex; flex-wrap: wrap; gap: 0.2rem 1rem; color: var(--muted-foreground); font-size: 0.8rem }
figcaption span { display: inline-flex; align-items: center; gap: 0.35rem }
.key-stray { color: var(--stray) }
.key-transfer { color: var(--transfer) }

/* This keeps the zoom buttons off the map's corner. */
@media screen {
  .map { padding-bottom: 2.4rem }
}
