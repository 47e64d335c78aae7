.floor {
  display: grid;
  justify-items: center;
  gap: 1.1rem;
  padding: 1.75rem clamp(1rem, 4vw, 2rem);
  text-align: center;
  overflow-wrap: anywhere;
  outline: none;
}

/* The slip of paper that the speaker was handed. */
.slip {
  padding: .25em .8em .35em;
  background: var(--paper);
  box-shadow: 0 8px 20px #0006;
  color: var(--ink);
  font: italic 700 clamp(2.2rem, 8vw, 3.6rem)/1.15 var(--font-heading);
  rotate: -1.5deg;
}
@media (prefers-reduced-motion: no-preference) { .slip { animation: hand-over .5s ease-out } }
@keyframes hand-over { from { translate: -3rem -1rem; rotate: -9deg; opacity: 0 } }

.speech { font: 1.2rem var(--font-heading) }
.speech:empty { margin-top: -1.1rem }
.speech strong { display: block; font-size: clamp(1.6rem, 5vw, 2.1rem); line-height: 1.3 }
.clue {
  display: flex;
  align-items: center;
  gap: .5rem;
  padding: .35rem .9rem;
  border-radius: 6px;
  background: #0004;
  font-size: .92rem;
}
.waiting { color: var(--brass) }

form { width: 100%; max-width: none; justify-items: center }
.choices { display: flex; flex-wrap: wrap; justify-content: center; gap: .4rem }
.choices button {
  width: auto;
  max-width: 100%;
  padding: .35rem .8rem;
  border: 1px solid #fff6;
  border-radius: 1.2rem;
  color: var(--paper);
  font-size: .92rem;
  white-space: normal;
}
.choices button:hover { background: #fff2 }
.choices button[aria-pressed=true] { background: var(--paper); color: var(--ink) }
.answer {
  display: flex;
  align-items: start;
  gap: .5rem;
  width: min(100%, 28rem);
  margin-inline: auto;
  --destructive: #ffc2b8;
  --destructive-text: #ffc2b8;
}
.answer > div { flex: 1; min-width: 0 }
.answer input { width: 100%; background: var(--paper); color: var(--ink) }
.answer input::placeholder { color: #6b6254 }
