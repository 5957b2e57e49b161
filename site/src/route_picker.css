.orders { display: flex; width: 100%; max-width: 28rem; margin-inline: auto }
.orders button { flex: 1; min-width: 0; padding-inline: 0; white-space: nowrap; font-variant-numeric: tabular-nums }
.no-length { background: var(--thin-honey); color: var(--treacle) }
.my-pick { max-width: none }

.fair-start { display: grid; place-items: center; width: 86%; height: 86%; min-height: 0; padding: 0; border: 2px dashed var(--treacle); border-radius: 50%; background: color-mix(in srgb, var(--cream) 66.67%, transparent); color: var(--treacle); font-size: max(26cqw, 9px); font-weight: 700; line-height: 1; pointer-events: auto; cursor: pointer }
.fair-start:hover { background: var(--cream) }
.fair-start[aria-pressed=true] { border-style: solid; background: var(--cream); font-size: 32cqw }
