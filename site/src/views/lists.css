.details { grid-template-columns: 16rem 9rem 1fr; align-items: center; gap: 1rem }
.details p { font-size: 0.875rem }

.musters, .records { display: grid; gap: 1.25rem }
.musters { grid-template-columns: repeat(auto-fit, minmax(min(26rem, 100%), 1fr)) }
.records { grid-template-columns: repeat(auto-fit, minmax(min(17rem, 100%), 1fr)) }

.musters { --code-min-height: 17rem; --code-max-height: 17rem }
.records { --code-min-height: 9rem; --code-max-height: 9rem }

.problems {
  display: grid;
  gap: 0.3rem;
  margin: 0;
  padding: 0.6rem 0.8rem;
  border-left: 3px solid var(--stray);
  background: color-mix(in srgb, var(--stray) 9%, transparent);
  font-size: 0.85rem;
  list-style: none;
  overflow-wrap: anywhere;
}

.taken {
  display: grid;
  grid-template-columns: repeat(auto-fill, minmax(min(22rem, 100%), 1fr));
  gap: 0.3rem 1rem;
  max-height: 12rem;
  margin: 0;
  padding: 0;
  overflow-y: auto;
  font-size: 0.85rem;
  list-style: none;
  overflow-wrap: anywhere;
}

.taken li { margin: 0 }

fieldset { display: flex; flex-flow: row wrap; gap: 0.4rem 1rem }
fieldset small { flex-basis: 100% }

@media (max-width: 56rem) {
  .details { grid-template-columns: 1fr 9rem }
  .details p { grid-column: 1 / -1 }
}
