ol { display: grid; margin: 0; padding: 0; list-style: none }

.fence-card {
  display: grid;
  grid-template-columns: auto 1fr;
  gap: 0.75rem;
  margin: 0;
  padding: 0.8rem 0;
  border-top: 1px solid var(--rule);
  break-inside: avoid;
}

.rank {
  width: 1.9rem;
  height: 1.9rem;
  border-radius: 50%;
  background: var(--stray);
  color: var(--sheet);
  font-weight: 700;
  line-height: 1.9rem;
  text-align: center;
}

.done .rank { background: var(--seen) }

.evidence { display: grid; grid-template-columns: 1fr auto; align-items: center; gap: 0.1rem 0.5rem }
.evidence > :is(h3, details, .guess) { grid-column: 1 / -1 }
.evidence select { grid-area: 2 / 2; min-height: 1.8rem; padding-block: 0; font-size: 0.85rem }

details { margin: 0; padding: 0; border: 0 }
summary { padding-block: 0.2rem; font-weight: 400 }
.hint { font-size: 0.8rem }
.tags { display: flex; flex-wrap: wrap; align-items: center; gap: 0.3rem; padding-block: 0.3rem }
.tags button { width: auto }

@media screen and (min-width: 62.01rem) {
  .stays-in-view { position: sticky; top: 1rem }
}

@media print {
  .stays-in-view { max-width: 15cm }
}
