.placards {
  display: grid;
  grid-template-columns: repeat(auto-fit, minmax(13.5rem, 1fr));
  gap: .6rem;
  padding: 0;
  list-style: none;
}
.placards li {
  display: grid;
  grid-template-columns: minmax(0, 1fr) auto;
  column-gap: .5rem;
  margin: 0;
  padding: .55rem .8rem;
  border: 1px solid var(--border);
  border-bottom-width: 4px;
  border-radius: var(--radius);
  background: var(--card);
}
.placards .speaker { border-color: light-dark(#b98d2f, var(--brass)) }
.placards .gone { border-style: dashed; background: none; filter: grayscale(1) }

.nation, .name strong { overflow: hidden; text-overflow: ellipsis; white-space: nowrap }
.nation, .doing { color: var(--muted-foreground); font-size: .8rem }
.name { display: flex; align-items: baseline; gap: .3rem }
.name strong { font: 700 1.15rem/1.4 var(--font-heading) }
.awaited .doing { color: var(--primary-text); font-weight: 700 }
.hand {
  display: flex;
  grid-column: 1 / -1;
  align-items: center;
  justify-self: start;
  gap: .3em;
  margin-block: .2rem;
  padding: 0 .4rem;
  border: 1px dashed var(--muted-foreground);
  border-radius: 4px;
  color: var(--muted-foreground);
  font-size: .75rem;
  white-space: nowrap;
}
.hand.held { border: 1px solid transparent; background: var(--brass); color: var(--ink); font-weight: 600 }
.score {
  grid-area: 1 / 2 / span 3;
  align-self: center;
  text-align: end;
  font: 2rem/1 var(--font-heading);
  font-variant-numeric: lining-nums;
}
.score small { display: block; color: var(--muted-foreground); font: .7rem var(--font-sans) }

@media (max-width: 40rem) {
  .placards { grid-template-columns: repeat(2, minmax(0, 1fr)); gap: .4rem }
  .placards li { padding: .25rem .6rem }
  .nation { display: none }
  .name strong { font-size: 1rem }
  .doing { font-size: .75rem }
  .score { font-size: 1.4rem }
}
