.top-bar { display: flex; justify-content: end; width: min(100%, 68rem); margin-inline: auto; padding: .4rem .5rem; }
.top-bar button { min-height: 2.6rem; padding-inline: .55rem; color: var(--muted-foreground); font-size: .9rem; }
.leave { margin-inline-end: auto; }
