.ground { fill: var(--tint); stroke: var(--tint) }
.tint-0 { --tint: light-dark(#efd9b0, #453622) }
.tint-1 { --tint: light-dark(#ecc7a4, #4a2f20) }
.tint-2 { --tint: light-dark(#dfdcb0, #393a24) }
.tint-3 { --tint: light-dark(#f4e6c4, #3b3327) }
.tint-4 { --tint: light-dark(#e6cdb4, #40302a) }

.hatch { stroke: var(--sheet); stroke-width: 5; opacity: 0.6 }

.fence, .boundary { fill: none; stroke: var(--ink); stroke-linecap: round; pointer-events: none }
.fence { stroke-width: 1.4; opacity: 0.6 }
.boundary { stroke-width: 2.6; opacity: 0.85 }

.name { fill: var(--ink); text-anchor: middle; pointer-events: none; user-select: none }
.title { font: 600 23px var(--font-heading) }
.caption { font-size: 14px; opacity: 0.85 }
