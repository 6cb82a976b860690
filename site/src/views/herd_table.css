button[aria-pressed="true"] { background: var(--ink); color: var(--sheet) }
