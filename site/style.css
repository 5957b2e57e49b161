@import "stet/look";

/* The build works out the page's colors from this one. `stet doc PAGE-PARTS.look` has the other settings, and the classes. */
@palette { color: #b45f06; gray: warm }

.sign-in { width: 100%; max-width: 24rem; margin-inline: auto }
.signed-out { visibility: hidden }
.sign-in-again { width: 26rem; border: 0; background: none; box-shadow: none }
.sign-in-again[open] { display: grid; gap: 1rem }
.sign-in-again > .row { order: -1 }
.sign-in-again::backdrop { background: var(--background) }
fieldset[name=code] { display: contents }

/* The honey is the same in light and dark, so what's drawn on it has fixed colors. */
:root { --treacle: #42230a; --cream: #fff8e4; --radius: .7rem; --font-heading: ui-serif, Georgia, serif }
.seat-0 { --seat: #1d5fd0 }
.seat-1 { --seat: #c81e5b }
.seat-2 { --seat: #0b7a55 }
.seat-3 { --seat: #7b35c9 }
.seat-4 { --seat: #08768f }
.seat-5 { --seat: #4b5563 }

.token { display: inline-grid; place-items: center; flex: none; width: 2em; height: 2em; border: .14em solid #fff; border-radius: 50%; background: var(--seat); color: #fff; font-weight: 700; line-height: 1; text-transform: uppercase; box-shadow: 0 .08em .25em #0005 }
.token:not(:has(svg))::before { content: attr(data-initial) }
.token svg { width: 1.1em; height: 1.1em }
.runner-name { flex: 1; min-width: 0; overflow-wrap: anywhere; font-weight: 550 }
.list small { white-space: normal; overflow-wrap: anywhere }  /* The look would cut it off. */
.seated { display: flex; flex: 1; align-items: center; gap: .6rem }
.invitation-code { padding: 0; background: none; font-size: 1.15rem; font-weight: 600; letter-spacing: .08em; user-select: all }

/* A board, with panels beside it or, on a phone, below it. */
.arena { display: grid; grid-template-columns: minmax(0, 1fr); gap: 1.5rem 2rem; align-items: start }
@media (min-width: 56rem) { .arena { grid-template-columns: minmax(0, 1fr) 23rem } }
.banner { padding: .55rem 1rem; border-radius: var(--radius); background: var(--muted); text-align: center; font-weight: 550; max-width: none }
.pair { display: grid; grid-template-columns: 1fr 1fr; gap: .75rem }
.pair label { margin: 0 }
h1, .banner, .asks, dialog { overflow-wrap: anywhere }  /* These can hold a name or a title. */
.race { gap: 1.75rem }
.race > header { justify-content: space-between }
.race:focus { outline: none }
.banner.my-turn { background: var(--primary); color: var(--primary-foreground) }
.hint { text-align: center }
.verdict { display: flex; align-items: center; justify-content: center; gap: .75rem; max-width: none; padding: 1.25rem; border-radius: 1rem; background: linear-gradient(120deg, #ffd45e, #f5ac22); color: var(--treacle); font: 700 1.6rem var(--font-heading); overflow-wrap: anywhere }
.verdict svg { flex: none; width: 1.3em; height: 1.3em }
.race-again { flex: 1 1 18rem; flex-wrap: nowrap; justify-content: end }
.race-again [role=status] { font-weight: 550; overflow-wrap: anywhere }
.race-again button { flex: none }
.picking, .picking .stack { gap: .75rem }
.picking [role=tabpanel] { margin: 0; padding: 0 }
.picking .board { max-width: max(24rem, 100dvh - 23rem) }

/* Above the races on home, each form has its button beside its field, so that the first race is in sight too. */
@media (width < 56rem) {
  .home-forms { gap: .75rem }
  .home-forms form { display: grid; grid-template-columns: minmax(0, 1fr) auto; gap: .5rem; padding-block: .85rem }
  .home-forms form > div:has(label) { display: contents }
  .home-forms form > *, .home-forms form label ~ * { grid-column: 1 / -1; margin: 0 }
  .home-forms form label { grid-area: 2 / 1 }
  .home-forms form > button { grid-area: 2 / 2; align-self: end }
}

/* The results stay a table on a phone, since cards for six runners would fill two screens. */
.results .route { display: block; font-weight: 400; white-space: nowrap }
.results tbody :is(th, td):first-child { white-space: normal; overflow-wrap: anywhere }
@media (max-width: 40rem) {
  .results table { min-width: 0 }
  .results tr > :is(th, td) { min-width: 0; padding-inline: .35rem; white-space: normal }
  .results tbody :is(th, td) { height: auto; padding-block: .3rem }
  .results tr > :nth-child(2) { padding-inline-end: .8rem }
  .results th button { margin: 0; padding-inline: 0 }
  .results th:not([aria-sort]) button svg { display: none }
}
@media (max-width: 22rem) {
  .results tr > :is(th, td) { padding-inline: .25rem }
  .results .route { white-space: normal }
}
