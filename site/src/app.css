.app { max-width: 82rem; margin: 0 auto; padding: 1rem 1.5rem 4rem }

.masthead { display: flex; align-items: center; gap: 0.75rem; margin-bottom: 0.75rem }
.masthead hgroup { flex: 1; min-width: 0 }
.masthead h1 { margin: 0; font-size: 1.75rem; line-height: 1.15; overflow-wrap: anywhere }
.masthead p { margin: 0; color: var(--muted-foreground) }

@media (max-width: 40rem) {
  .app { padding-inline: 0.6rem }
  .masthead { gap: 0.35rem }
  .masthead h1 { font-size: 1.3rem }
  .masthead p { font-size: 0.8rem }
}
