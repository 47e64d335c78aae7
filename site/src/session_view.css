/* On a phone, the last ruling makes way for the buttons that respond to the next answer. */
@media (max-width: 40rem) {
  .answered :global(.latest) { display: none }
}
