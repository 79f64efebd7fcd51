h2 { outline: none; }
ol { display: grid; gap: .9rem; margin-block: 1rem; padding: 0; list-style: none; }
li { display: flex; gap: .9rem; margin: 0; line-height: 1.4; }
strong { display: block; color: var(--honey); }
.face { font-size: 1.9rem; line-height: 1.2; }
.another-go-rule { margin-bottom: 1rem; line-height: 1.4; }
.scripts { display: grid; gap: .5rem; margin-top: 1rem; line-height: 1.4; }
h3 { color: var(--honey); font: inherit; font-weight: 700; }
