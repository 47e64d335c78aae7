/* A brass plate, so that the words can't be read as part of the meaning. */
.spoken-for {
  display: inline-block;
  padding: 0 .4em;
  border-radius: 3px;
  background: var(--brass);
  color: var(--ink);
  font: italic 700 1em/1.35 var(--font-heading);
}
