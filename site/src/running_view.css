.race { gap: 1.75rem }
.race > header { justify-content: space-between }
.race:focus { outline: none }
.banner.my-turn { background: var(--primary); color: var(--primary-foreground) }
.asks { overflow-wrap: anywhere }  /* It holds names. */
