.races a { font-weight: 550 }
.races .my-move { width: fit-content; margin-top: .2rem; padding: .1rem .6rem; border-radius: 1rem; background: var(--primary); color: var(--primary-foreground); font-weight: 600 }

/* Above the races on home, each form has its button beside its field, so that the first race is in sight too. */
@media (width < 56rem) {
  .home-forms { gap: .75rem }
  .home-forms form { display: grid; grid-template-columns: minmax(0, 1fr) auto; gap: .5rem; padding-block: .85rem }
  .home-forms form > :global(div:has(label)) { display: contents }
  .home-forms form > :global(*), .home-forms form :global(label ~ *) { grid-column: 1 / -1; margin: 0 }
  .home-forms form :global(label) { grid-area: 2 / 1 }
  .home-forms form > button { grid-area: 2 / 2; align-self: end }
}

/* Beside the list, the forms are above how to play. */
@media (min-width: 56rem) {
  .home { grid-template-rows: auto 1fr; row-gap: 1.25rem }
  .races { grid-area: 1 / 1 / 3 }
}
