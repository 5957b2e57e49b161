.races a { font-weight: 550 }
.races .my-move { width: fit-content; margin-top: .2rem; padding: .1rem .6rem; border-radius: 1rem; background: var(--primary); color: var(--primary-foreground); font-weight: 600 }

/* Beside the list, the forms are above how to play. */
@media (min-width: 56rem) {
  .home { grid-template-rows: auto 1fr; row-gap: 1.25rem }
  .races { grid-area: 1 / 1 / 3 }
}
