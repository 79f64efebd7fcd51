.cast-list { display: grid; gap: .55rem; padding: 0; list-style: none; }
li { display: flex; align-items: center; gap: .75rem; margin: 0; line-height: 1.3; }
.face { font-size: 1.9rem; line-height: 1; }
.hour { margin-left: .3rem; color: var(--honey); font-size: .8rem; }
small { display: block; color: var(--muted-foreground); }
