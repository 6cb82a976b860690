.balance { grid-template-columns: 1fr auto 1fr; gap: 1rem; padding-block: 1rem }
.side { display: flex; gap: 0.5rem }

.term { display: grid; flex: 1; align-content: start; text-align: center }
.term span { font-size: 0.75rem; font-weight: 600; letter-spacing: 0.06em; text-transform: uppercase }
.term strong { font: 600 2.4rem / 1.2 var(--font-heading); font-variant-numeric: lining-nums }
.term small, .equals small { color: var(--muted-foreground); line-height: 1.3 }

.seen { color: var(--seen) }
.missing { color: var(--missing) }
.not_mustered { color: var(--not-mustered) }

.sign { padding-top: 1.15rem; color: var(--muted-foreground); font: 1.8rem / 2.85rem var(--font-heading) }
.equals { display: grid; align-content: start; text-align: center }

@media (max-width: 52rem) {
  .balance { grid-template-columns: 1fr; gap: 0.25rem }
  .side { gap: 0.15rem }
  .term span { font-size: 0.65rem; letter-spacing: 0.02em }
  .term strong { font-size: 1.9rem }
  .sign { padding-top: 0.7rem }
  .equals { display: flex; align-items: center; justify-content: center; gap: 0.5rem }
  .equals .sign { padding: 0; line-height: 1.2 }
}
