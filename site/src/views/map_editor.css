.brushes { display: flex; flex-wrap: wrap; gap: 0.4rem }
.brushes button[aria-pressed="true"] { border-color: var(--primary); background: var(--primary); color: var(--primary-foreground) }
.brushes button[aria-pressed="true"] .badge { background: var(--sheet) }

form { display: grid; grid-template-columns: 1fr auto; align-items: end; gap: 0.5rem }
form button { align-self: end }
