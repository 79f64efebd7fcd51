.face { font-size: 1.9rem; line-height: 1; }
.hour { margin-left: .3rem; color: var(--honey); font-size: .8rem; }
small { display: block; color: var(--muted-foreground); }
