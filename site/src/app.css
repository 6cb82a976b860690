.app { max-width: 82rem; margin: 0 auto; padding: 1rem 1.5rem 4rem }
main { display: grid; grid-template-columns: minmax(0, 1fr); gap: 1rem; margin-top: 1rem }
main > :global([role="tabpanel"]) { margin: 0; padding: 0 }

@media (max-width: 40rem) {
  .app { padding-inline: 0.6rem }
}
