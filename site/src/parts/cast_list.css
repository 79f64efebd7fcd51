.cast-list { display: grid; grid-template-columns: repeat(auto-fill, minmax(min(18rem, 100%), 1fr)); gap: .55rem 1.25rem; padding: 0; list-style: none; }
li { display: flex; align-items: center; gap: .75rem; margin: 0; line-height: 1.3; }
.face { font-size: 1.9rem; line-height: 1; }
.hour { margin-left: .3rem; color: var(--honey); font-size: .8rem; }
small { display: block; color: var(--muted-foreground); }
