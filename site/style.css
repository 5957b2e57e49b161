/* What several screens share. A view's own rules are beside it, as board.css is for board.stet. */
@import "stet/look";

/* The build works out the page's colors from this one. `stet doc PAGE-PARTS.look` has the other settings, and the classes. */
@palette { color: #b45f06; gray: warm }

:root { --radius: .7rem; --font-heading: ui-serif, Georgia, serif }

/* The honey is the same in light and dark, so what's drawn on it has fixed colors. */
:root {
  --honey: #f5ac22;
  --sunlit-honey: #ffd45e;
  --thin-honey: #fbd985;
  --honey-sheen: linear-gradient(120deg, var(--sunlit-honey), var(--honey));
  --treacle: #42230a;
  --cream: #fff8e4;
  --grid-line: #7a3e0030;
  --square-hover: #fff5;
  --cheap: #0b7a55;
  --cheap-text: #0b6646;
}
.seat-0 { --seat: #1d5fd0 }
.seat-1 { --seat: #c81e5b }
.seat-2 { --seat: #0b7a55 }
.seat-3 { --seat: #7b35c9 }
.seat-4 { --seat: #08768f }
.seat-5 { --seat: #4b5563 }

/* A board, with panels beside it or, on a phone, below it. */
.arena { display: grid; grid-template-columns: minmax(0, 1fr); gap: 1.5rem 2rem; align-items: start }
@media (min-width: 56rem) { .arena { grid-template-columns: minmax(0, 1fr) 23rem } }
.banner { padding: .55rem 1rem; border-radius: var(--radius); background: var(--muted); text-align: center; font-weight: 550; max-width: none }
.hint { text-align: center }

/* Any of these can hold a long name or title. */
h1, .banner, dialog { overflow-wrap: anywhere }
.runner-name { flex: 1; min-width: 0; overflow-wrap: anywhere; font-weight: 550 }
.list small { white-space: normal; overflow-wrap: anywhere }  /* The look would cut it off. */

/* The sign-in form, and how to play below it. */
.sign-in { width: 100%; max-width: 24rem; margin-inline: auto }
