.clues { display: grid; gap: .4rem; width: 100%; padding: 0; list-style: none; text-align: start; }
li { display: grid; grid-template-columns: var(--hour-width, 4.4rem) 1fr; align-items: baseline; margin: 0; line-height: 1.35; }
li.starts-hour:not(:first-child) { margin-top: .3rem; padding-top: .7rem; border-top: 1px solid var(--line); }
li p { grid-column: 2; min-width: 0; overflow-wrap: anywhere; }
.hour { color: var(--honey); font-size: min(.85rem, .95em); font-weight: 700; }
b { color: var(--paint); }
.introduction { font-weight: 700; line-height: 1.35; overflow-wrap: anywhere; }
