.notes dl { display: block; margin: 0 }
.notes dl > div {
  display: flex;
  align-items: baseline;
  justify-content: space-between;
  gap: 1rem;
  padding: .45rem 0;
  border-top: 1px dashed var(--border);
}
.notes dd { margin: 0; text-align: end; overflow-wrap: anywhere }
del { color: var(--muted-foreground); text-decoration: line-through 1px var(--red-ink) }
ins {
  display: block;
  background: none;
  color: var(--red-ink);
  font-weight: 600;
  text-decoration: none;
}
.author { display: block; font-size: .78rem }
