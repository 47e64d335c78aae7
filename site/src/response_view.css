.no-card { color: var(--brass) }

.responses { display: grid; grid-template-columns: 1fr 1fr; gap: .75rem; width: min(100%, 32rem) }
.responses button {
  display: grid;
  justify-items: center;
  align-content: start;
  gap: .2rem;
  padding: .9rem .6rem;
  border-radius: 8px;
  box-shadow: 0 3px 0 #0005;
  text-align: center;
  white-space: normal;
}
.responses button:enabled:hover { translate: 0 -2px }
.responses button:disabled { box-shadow: none; opacity: .4 }
.responses strong {
  display: flex;
  align-items: center;
  gap: .4rem;
  font: 700 clamp(1rem, 5.4vw, 1.35rem) var(--font-heading);
  white-space: nowrap;
}
.responses small { color: inherit }
.accept { background: var(--paper); color: var(--ink) }
.challenge { background: var(--wax); color: #fff }
