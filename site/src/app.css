.app { max-width: 82rem; margin: 0 auto; padding: 1rem 1.5rem 4rem }
main { display: grid; grid-template-columns: minmax(0, 1fr); gap: 1rem; margin-top: 1rem }
main > :global([role="tabpanel"]) { margin: 0; padding: 0 }

@media (max-width: 40rem) {
  .app { padding-inline: 0.6rem }
  .app :global([role="tablist"]) { justify-content: space-between; gap: 0 }
  .app :global([role="tab"]) { gap: 0.15rem; margin: 0; padding-inline: 0.15rem; font-size: 0.85rem }
  .badge { padding-inline: 0.25rem }
}
