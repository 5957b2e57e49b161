.invitation-code { padding: 0; background: none; font-size: 1.15rem; font-weight: 600; letter-spacing: .08em; user-select: all }
.pair { display: grid; grid-template-columns: 1fr 1fr; gap: .75rem }
.pair :global(label) { margin: 0 }

/* With own routes there's more above the board, so it's closer together, and the board is smaller. */
.picking, .picking :global(.stack) { gap: .75rem }
.picking :global([role=tabpanel]) { margin: 0; padding: 0 }
.picking :global(.board) { max-width: max(24rem, 100dvh - 23rem) }
