.pad { display: block; width: 100%; cursor: crosshair; touch-action: none; user-select: none }
.pad:focus:not(:focus-visible) { outline: none }
.grid { fill: none; stroke: var(--ink); opacity: 0.1 }

.block { fill: var(--primary); fill-opacity: 0.2; stroke: var(--primary); stroke-width: 3; visibility: hidden }
.block.held, .pad:is(:hover, :focus-visible) .block { visibility: visible }
