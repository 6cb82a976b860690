.suspect { fill: none; stroke: var(--stray); stroke-width: 5; stroke-linecap: round }

text { font-size: 15px; font-weight: 700; text-anchor: middle; user-select: none }

.flow-arrow path { fill: var(--stray); stroke: var(--sheet); stroke-width: 2; stroke-linejoin: round }
.flow-arrow text { fill: var(--sheet) }
.recorded path { fill: var(--sheet); stroke: var(--transfer) }
.recorded text { fill: var(--transfer) }

.wander path { fill: none; stroke: var(--stray); stroke-width: 2.2; stroke-dasharray: 7 6 }
.wander circle { fill: var(--sheet); stroke: var(--stray); stroke-width: 2 }
.wander text, .tip { fill: var(--stray) }

.suspect, .flow-arrow, .wander { pointer-events: none; transition: opacity 0.2s }
.faded { opacity: 0.2 }
