.race-again { flex: 1 1 18rem; flex-wrap: nowrap; justify-content: end }
.race-again [role=status] { font-weight: 550; overflow-wrap: anywhere }
.race-again button { flex: none }

/* The results stay a table on a phone, since cards for six runners would fill two screens. */
.results .route { display: block; font-weight: 400; white-space: nowrap }
.results :global(tbody :is(th, td):first-child) { white-space: normal; overflow-wrap: anywhere }
@media (max-width: 40rem) {
  .results :global(table) { min-width: 0 }
  .results :global(tr > :is(th, td)) { min-width: 0; padding-inline: .35rem; white-space: normal }
  .results :global(tbody :is(th, td)) { height: auto; padding-block: .3rem }
  .results :global(tr > :nth-child(2)) { padding-inline-end: .8rem }
  .results :global(th button) { margin: 0; padding-inline: 0 }
  .results :global(th:not([aria-sort]) button svg) { display: none }
}
@media (max-width: 22rem) {
  .results :global(tr > :is(th, td)) { padding-inline: .25rem }
  .results .route { white-space: normal }
}
