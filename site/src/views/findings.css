.finding { display: grid; grid-template-columns: minmax(3rem, auto) 1fr; gap: 0.8rem; align-items: start }
.finding > strong {
  padding: 0.45rem 0.3rem;
  border-radius: 10px;
  background: color-mix(in srgb, var(--tone) 14%, transparent);
  color: var(--tone);
  font: 600 1.5rem / 1.2 var(--font-heading);
  font-variant-numeric: lining-nums;
  text-align: center;
}

.finding h3 { font-size: 1.05rem }
.finding p { color: var(--muted-foreground); font-size: 0.9rem; line-height: 1.4 }

.stray { --tone: var(--stray) }
.tag { --tone: light-dark(#8a6400, var(--tag)) }
.missed { --tone: var(--missing) }

.gauge { display: grid; gap: 0.3rem }
.gauge > :first-child { display: flex; align-items: baseline; justify-content: space-between }
.gauge span, .gauge small, .footnote { color: var(--muted-foreground); font-size: 0.8rem }
.gauge strong { color: var(--foreground); font-size: 1.1rem }

.track { position: relative; height: 10px; border-radius: 5px; background: var(--rule) }
.found { height: 100%; border-radius: 5px; background: var(--seen); transition: width 0.3s }
.doubt { position: absolute; top: -3px; bottom: -3px; border-inline: 2px solid var(--ink) }
.finding h3 button { color: inherit; font: inherit; text-decoration-color: var(--rule) }
