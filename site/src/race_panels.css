.verdict { display: flex; align-items: center; justify-content: center; gap: .75rem; max-width: none; padding: 1.25rem; border-radius: 1rem; background: var(--honey-sheen); color: var(--treacle); font: 700 1.6rem var(--font-heading); overflow-wrap: anywhere }
.verdict :global(svg) { flex: none; width: 1.3em; height: 1.3em }

/* On a phone, the time goes above the checkpoints, which leaves the words more room. */
.so-far { display: flex; align-items: center; gap: 0 .75rem }
@media (max-width: 26rem) { .so-far { flex-direction: column-reverse; align-items: end } }

.clock { min-width: 3.4rem; font-size: 1.15rem; font-variant-numeric: tabular-nums; text-align: end }
.checkpoints { display: flex; gap: 2px }
.checkpoints span { display: grid; place-items: center; width: 1.15rem; height: 1.3rem; clip-path: polygon(50% 0, 100% 25%, 100% 75%, 50% 100%, 0 75%, 0 25%); background: var(--muted); color: var(--muted-foreground); font-size: .7rem; font-weight: 700 }
.checkpoints .reached { background: var(--honey); color: var(--treacle) }
.list li { flex-wrap: nowrap }
.list li > div { flex: 1; min-width: 0; overflow-wrap: anywhere }
.tunnel-list li { min-height: 0; padding-block: .4rem }
.tunnel-list strong { width: 1.75rem }
