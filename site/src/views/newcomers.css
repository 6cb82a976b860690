.cards { display: grid; grid-template-columns: repeat(auto-fill, minmax(min(22rem, 100%), 1fr)); gap: 1rem }

.newcomer {
  display: grid;
  grid-template: auto 1fr auto auto / minmax(0, 1fr);
  gap: 0.6rem;
  padding: 0.9rem;
  border: 1px solid var(--rule);
  border-radius: 10px;
}

.animal { display: flex; align-items: end; gap: 0.8rem; font-size: 1.05rem }

.candidates { display: grid; align-content: start; gap: 0.3rem }
.candidates p { padding: 0.5rem 0; font-size: 0.9rem }

.candidate {
  display: grid;
  grid-template-columns: auto 1fr auto;
  align-items: center;
  gap: 0.7rem;
  padding: 0.45rem 0.5rem;
  border-radius: 8px;
  background: var(--paper);
  font-size: 0.9rem;
}

.who { display: grid; color: var(--muted-foreground); text-align: center }
.likely { outline: 2px solid var(--seen); outline-offset: -2px }
.likely .who { color: var(--seen); font-weight: 700 }

footer { display: flex; flex-wrap: wrap; gap: 0.4rem }
footer button { flex: auto }
