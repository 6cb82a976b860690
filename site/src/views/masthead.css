.masthead { display: flex; align-items: center; gap: 0.25rem; margin-bottom: 0.5rem }
hgroup { flex: 1; min-width: 0; margin-left: 0.5rem }
h1 { margin: 0; font-size: 1.75rem; line-height: 1.15; overflow-wrap: anywhere }
hgroup p { margin: 0; color: var(--muted-foreground) }

.example {
  display: flex;
  flex-wrap: wrap;
  align-items: center;
  justify-content: space-between;
  gap: 0.5rem 1rem;
  padding: 0.5rem 0.6rem 0.5rem 1.25rem;
  border-radius: 12px;
  background: color-mix(in srgb, var(--tag) 24%, var(--paper));
}

.example p { flex: 1 1 20rem; margin: 0 }

@media (max-width: 40rem) {
  hgroup { margin-left: 0 }
  h1 { font-size: 1.3rem }
  hgroup p { font-size: 0.75rem }
  .example { padding: 0.75rem 0.9rem }
}
