@import "stet/look";

/* A conference room: green baize, cream paper, brass and sealing wax. */
@palette { color: #1d5c4a; gray: warm }

:root {
  --font-heading: "Iowan Old Style", "Palatino Linotype", Palatino, Georgia, "Liberation Serif", serif;
  --font-size: 1rem;
  --radius: 6px;
  --desk: light-dark(#f5efe1, #171613);
  --baize: #143f34;
  --paper: #fffaee;
  --ink: #26211a;
  --brass: #e2bd6b;
  --wax: #a82c25;
  --red-ink: light-dark(#a82c25, #f59a90);
}

html, body { background: var(--desk) }
/* Spacing comes from the gap of whatever these are in. */
:where(.page) :where(h2, h3, p, ol, ul, .card > header) { margin-block: 0 }
h1, h2, h3 { font-family: var(--font-heading); overflow-wrap: anywhere; letter-spacing: 0 }
h1 { font-size: clamp(1.6rem, 4vw, 2.2rem) }
h2 { font-size: 1.4rem }

.masthead {
  display: flex;
  align-items: center;
  gap: .5rem;
  padding: .6rem max(1rem, (100% - 70rem) / 2);
  border-bottom: 3px double var(--brass);
  background: var(--baize);
}
.masthead > :is(a, button) { color: var(--paper); text-decoration: none; white-space: nowrap }
.masthead > button:hover { background: #fff2 }
.masthead > a { display: flex; align-items: center; gap: .5rem }
.masthead .brand {
  font: 700 clamp(1rem, 4vw, 1.25rem)/1.1 var(--font-heading);
  white-space: normal;
  text-wrap: balance;
}
.masthead .brand svg { color: var(--brass) }
.masthead .account .wide-only { max-width: 12rem; overflow: hidden; text-overflow: ellipsis }

.page {
  display: grid;
  grid-template-columns: minmax(0, 1fr);
  gap: 1.25rem;
  max-width: 72rem;
  margin-inline: auto;
  padding: 1.5rem 1rem 4rem;
}
.sheet { width: 100%; max-width: 38rem; margin-inline: auto }
.halves {
  display: grid;
  grid-template-columns: repeat(auto-fit, minmax(min(100%, 22rem), 1fr));
  gap: 1.25rem;
  align-items: start;
}

/* The floor and then the minutes, with a delegate's papers beside them if there's room. */
.desk {
  display: grid;
  grid-template-columns: minmax(0, 1fr);
  gap: 1rem 1.25rem;
  align-items: start;
}
@media (min-width: 58rem) {
  .desk { grid-template: auto 1fr / minmax(0, 1fr) 24rem }
  .desk > aside { grid-area: 1 / 2 / span 2 }
}

.card td { padding-block: .4rem; overflow-wrap: anywhere }
details.card { padding-block: .4rem }
details.card .tags { margin-bottom: .75rem }
.word { color: var(--foreground); font: italic 700 1.15rem var(--font-heading) }
.baize {
  border-radius: 12px;
  background: radial-gradient(ellipse at 50% 20%, #226350, var(--baize) 85%);
  color: var(--paper);
}
.eyebrow {
  color: var(--muted-foreground);
  font-size: .78rem;
  font-weight: 600;
  letter-spacing: .12em;
  text-transform: uppercase;
}
.baize .eyebrow { color: var(--brass) }
.baize :focus-visible { outline-color: var(--brass) }
.brass { border-color: transparent; background: var(--brass); color: var(--ink); font-weight: 700 }
.brass:hover { background: #efd08a }
h2 small { font: .85rem var(--font-sans) }

.tags { display: flex; flex-wrap: wrap; gap: .4rem; padding: 0; list-style: none }
.tags li {
  margin: 0;
  padding: .15rem .7rem;
  border: 1px solid var(--border);
  border-radius: 1rem;
  background: var(--desk);
  font-size: .9rem;
  overflow-wrap: anywhere;
}
textarea[name=meanings] { min-height: 11rem; max-height: 20rem }

.sign-in { width: 100%; max-width: 24rem; margin-inline: auto }
.signed-out { visibility: hidden }
.sign-in-again { width: 26rem; border: 0; background: none; box-shadow: none }
.sign-in-again[open] { display: grid; gap: 1rem }
.sign-in-again > .row { order: -1 }
.sign-in-again::backdrop { background: var(--background) }
fieldset[name=code] { display: contents }
