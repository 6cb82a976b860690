.status::before { background: var(--carried) }
.status[data-status="Seen"]::before { background: var(--seen) }
.status[data-status="Missing"]::before { background: var(--missing) }
button[aria-pressed="true"] { background: var(--ink); color: var(--sheet) }
