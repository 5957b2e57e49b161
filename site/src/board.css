.board { display: grid; grid-template: auto auto / 1.25rem 1fr; width: 100%; max-width: max(24rem, 100dvh - 17rem); margin-inline: auto; direction: ltr; user-select: none }
.letters, .numbers { display: flex; color: var(--muted-foreground); font-size: .75rem }
.letters { grid-column: 2; padding-bottom: .25rem }
.numbers { flex-direction: column; padding-right: .4rem }
.letters span, .numbers span { flex: 1; display: grid; place-items: center }

.honey {
  --square: calc(100% / var(--side));
  position: relative;
  aspect-ratio: 1;
  border-radius: 1rem;
  background:
    linear-gradient(to left, var(--grid-line) 1px, transparent 1px) 0 0 / var(--square) var(--square),
    linear-gradient(to top, var(--grid-line) 1px, transparent 1px) 0 0 / var(--square) var(--square),
    radial-gradient(circle at 28% 18%, var(--sunlit-honey), var(--honey) 55%, #dd8a0c);
  box-shadow: inset 0 0 2.5rem #b3600066, 0 .6rem 1.6rem -.6rem #8a4a00aa;
}

.spot { position: absolute; width: var(--square); height: var(--square); container-type: size; display: grid; place-items: center; pointer-events: none }
.marker { display: grid; place-items: center; width: 74%; height: 82%; clip-path: polygon(50% 0, 100% 25%, 100% 75%, 50% 100%, 0 75%, 0 25%); background: var(--treacle); color: var(--cream); font-size: max(38cqw, 11px); font-weight: 700; line-height: 1 }
.marker.start { background: #7a3e0038; color: var(--treacle) }

@media (prefers-reduced-motion: no-preference) {
  .spot { transition: left .4s ease-in-out, top .4s ease-in-out }
}
