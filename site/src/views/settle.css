.rows { max-height: 26rem; margin: 0; padding: 0; overflow-y: auto; list-style: none }

.rows li {
  display: flex;
  flex-wrap: wrap;
  align-items: center;
  gap: 0.4rem 0.8rem;
  margin: 0;
  padding: 0.45rem 0.2rem;
  border-top: 1px solid var(--rule);
}

.settled { display: grid; grid-template-columns: repeat(auto-fill, minmax(min(22rem, 100%), 1fr)); column-gap: 2rem }
