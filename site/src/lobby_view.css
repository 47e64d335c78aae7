.invite { padding: 1.25rem 1.5rem }
.code {
  font: 700 clamp(1.8rem, 6vw, 2.6rem)/1.2 var(--font-heading);
  letter-spacing: .14em;
  font-variant-numeric: lining-nums;
}
.arrivals :global(.flag) { margin-inline-end: .3rem; font-size: 1.5rem }
