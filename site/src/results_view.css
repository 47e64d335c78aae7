.finale { display: grid; justify-items: center; gap: 1rem; padding: 1.75rem clamp(1rem, 4vw, 2rem) }
.finale > :global(svg) { width: 3rem; height: 3rem; color: var(--brass) }
.finale h2 { font-size: clamp(1.8rem, 6vw, 2.6rem); text-align: center }
.finale > p { text-align: center; overflow-wrap: anywhere }

.standings { width: min(100%, 32rem); padding: 0; list-style: none }
.standings li {
  display: flex;
  align-items: center;
  gap: .8rem;
  margin: 0;
  padding: .55rem .8rem;
  border-top: 1px solid #fff3;
  font: 1.4rem var(--font-heading);
  font-variant-numeric: lining-nums;
}
.standings .winner {
  margin-bottom: 2px;
  border: 0;
  border-radius: var(--radius);
  background: var(--paper);
  color: var(--ink);
}
.standings .winner + li { border: 0 }
.standings div { flex: 1; min-width: 0; font-size: 1.15rem; overflow-wrap: anywhere }
.standings small { display: block; color: inherit; font: .8rem var(--font-sans); opacity: .85 }
.place { width: 1ch; font-size: 1rem }

.changed { color: var(--red-ink) }
.payee { display: block; font-size: .78rem }
