ol { padding: 0; list-style: none }
li { margin: 0; padding: .7rem 0; border-top: 1px dashed var(--border) }
.minute { display: flex; align-items: center; gap: 1rem; overflow-wrap: anywhere }
.minute small { display: block }

.stamp {
  flex: none;
  width: 8.2em;
  padding: .2em 0;
  border: 3px double;
  border-radius: 4px;
  font-size: clamp(.62rem, 2vw, .78rem);
  font-weight: 800;
  letter-spacing: .1em;
  text-align: center;
  text-transform: uppercase;
  rotate: -5deg;
}
.stamp-accepted { color: var(--primary-text) }
.stamp-upheld { color: light-dark(#26529c, #93b7f5) }
.stamp-exposed { color: var(--red-ink) }

/* It stays in the page while it's empty, so that a screen reader announces the first ruling. */
.latest:empty { position: absolute }
.latest .card { padding-block: .7rem }
@media (prefers-reduced-motion: no-preference) { .latest .stamp { animation: stamp .35s ease-in } }
@keyframes stamp { from { scale: 3; opacity: 0 } }
