.races a { font-weight: 550 }
.races .my-move { width: fit-content; margin-top: .2rem; padding: .1rem .6rem; border-radius: 1rem; background: var(--primary); color: var(--primary-foreground); font-weight: 600 }
