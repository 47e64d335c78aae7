.floor {
  display: grid;
  justify-items: center;
  gap: 1.1rem;
  padding: 1.75rem clamp(1rem, 4vw, 2rem);
  text-align: center;
  overflow-wrap: anywhere;
  outline: none;
}

/* The slip of paper that the speaker was handed. */
.slip {
  padding: .25em .8em .35em;
  background: var(--paper);
  box-shadow: 0 8px 20px #0006;
  color: var(--ink);
  font: italic 700 clamp(2.2rem, 8vw, 3.6rem)/1.15 var(--font-heading);
  rotate: -1.5deg;
}
@media (prefers-reduced-motion: no-preference) { .slip { animation: hand-over .5s ease-out } }
@keyframes hand-over { from { translate: -3rem -1rem; rotate: -9deg; opacity: 0 } }

.speech { font: 1.2rem var(--font-heading) }
.speech:empty { margin-top: -1.1rem }
.speech strong { display: block; font-size: clamp(1.6rem, 5vw, 2.1rem); line-height: 1.3 }
.clue {
  display: flex;
  align-items: center;
  gap: .5rem;
  padding: .35rem .9rem;
  border-radius: 6px;
  background: #0004;
  font-size: .92rem;
}
.waiting { color: var(--brass) }
