.invitation {
  --gap: 1.25rem;
  margin-top: 2rem;
  padding: 3rem 2rem;
  place-items: center;
  text-align: center;
  outline: 3px double var(--brass);
  outline-offset: -12px;
}
.invitation > :global(svg) { width: 2.5rem; height: 2.5rem; color: var(--primary-text) }
.invitation > * { place-self: center }
