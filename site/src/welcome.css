.hero { align-items: center; gap: 2.5rem; margin-bottom: 1rem; padding: clamp(1.25rem, 5vw, 4rem) }
.hero :global(.card) { color: var(--foreground) }
.hero :global(.card :focus-visible) { outline-color: var(--ring) }
h1 { font-size: clamp(2.2rem, 6vw, 3.3rem); line-height: 1.05 }
.pitch { font: 1.25rem/1.45 var(--font-heading) }
.specimen {
  display: flex;
  flex-wrap: wrap;
  align-items: baseline;
  gap: 0 .8rem;
  width: fit-content;
  margin-top: .75rem;
  padding: .7rem 1.2rem;
  background: var(--paper);
  box-shadow: 0 8px 20px #0006;
  color: var(--ink);
  font: 1.1rem var(--font-heading);
  rotate: -2deg;
}
i { font-size: 1.7rem; font-weight: 700 }
del { text-decoration: line-through 2px var(--wax) }
ins { color: var(--wax); font-weight: 700; text-decoration: none }
