.steps {
  display: grid;
  grid-template-columns: repeat(auto-fit, minmax(min(100%, 15rem), 1fr));
  gap: 1.25rem 1.75rem;
  padding: 0;
  list-style: none;
  counter-reset: step;
}
li {
  margin: 0;
  padding-top: .75rem;
  border-top: 3px double light-dark(#b98d2f, #7d6838);
  counter-increment: step;
}
h3 { margin-bottom: .3rem; font-size: 1.15rem }
ol h3::before { content: counter(step, upper-roman) ". "; color: var(--primary-text) }
p { color: var(--muted-foreground); font-size: .92rem }
h2 { outline: none }
