form { width: 100%; max-width: none; justify-items: center }
.choices { display: flex; flex-wrap: wrap; justify-content: center; gap: .4rem }
.choices button {
  width: auto;
  max-width: 100%;
  padding: .35rem .8rem;
  border: 1px solid #fff6;
  border-radius: 1.2rem;
  color: var(--paper);
  font-size: .92rem;
  white-space: normal;
}
.choices button:hover { background: #fff2 }
.choices button[aria-pressed=true] { background: var(--paper); color: var(--ink) }
.answer {
  display: flex;
  align-items: start;
  gap: .5rem;
  width: min(100%, 28rem);
  margin-inline: auto;
  --destructive: #ffc2b8;
  --destructive-text: #ffc2b8;
}
.answer > div { flex: 1; min-width: 0 }
.answer input { width: 100%; background: var(--paper); color: var(--ink) }
.answer input::placeholder { color: #6b6254 }
.not-listed { color: var(--brass) }
