.ear-tag {
  display: inline-block;
  flex: none;
  padding: 0.1rem 0.45rem;
  border-radius: 8px 8px 4px 4px;
  background: var(--tag);
  color: #2c1c0e;
  font-size: 0.82rem;
  font-weight: 700;
  text-align: center;
  white-space: nowrap;
}

/* The large one has the neck and the stud of a real tag. */
.large {
  min-width: 3.9rem;
  padding: 1.6rem 0.45rem 0.3rem;
  border-radius: 6px;
  background: radial-gradient(circle at 50% 0.55rem, #2c1c0e 0.17rem, transparent 0.22rem), var(--tag);
  clip-path: polygon(42% 0, 58% 0, 65% 9%, 65% 26%, 100% 48%, 100% 100%, 0 100%, 0 48%, 35% 26%, 35% 9%);
  font-size: 1rem;
}

.long { font-size: 0.68rem }
.absent { background: var(--rule); color: var(--ink); font-weight: 500 }

.looks { min-width: 0; line-height: 1.35; overflow-wrap: anywhere }
mark { padding: 0; background: color-mix(in srgb, var(--seen) 22%, transparent); color: inherit }
