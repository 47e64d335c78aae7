.summits {
  display: grid;
  grid-template-columns: repeat(auto-fill, minmax(min(100%, 19rem), 1fr));
  gap: 1rem;
  padding: 0;
  list-style: none;
}
.summits a {
  --gap: .4rem;
  height: 100%;
  place-items: start;
  align-content: start;
  color: inherit;
  overflow-wrap: anywhere;
  text-decoration: none;
}
.summits a:hover { border-color: var(--primary) }
.summits h3 { font-size: 1.25rem }
.join input { width: 11rem }
h1 { flex: 1 1 16rem }
h2 { margin-top: 1.5rem }
header { --gap: .75rem }
