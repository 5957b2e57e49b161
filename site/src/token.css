.token { display: inline-grid; place-items: center; flex: none; width: 2em; height: 2em; border: .14em solid #fff; border-radius: 50%; background: var(--seat); color: #fff; font-weight: 700; line-height: 1; text-transform: uppercase; box-shadow: 0 .08em .25em #0005 }
.token:not(:has(:global(svg)))::before { content: attr(data-initial) }
.token :global(svg) { width: 1.1em; height: 1.1em }
