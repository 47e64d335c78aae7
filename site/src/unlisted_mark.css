.unlisted {
  display: inline-block;
  position: relative; /* so that accents piled on an answer are drawn beneath it */
  padding: .1rem .45rem;
  border: 1px solid var(--paper);
  border-radius: 4px;
  background: var(--wax);
  color: #fff;
  font: 600 .75rem/1.3 var(--font-sans);
  white-space: nowrap;
}
.unlisted :global(svg) { margin-inline-end: .3em }
