.cast-list { display: grid; grid-template-columns: repeat(auto-fill, minmax(min(18rem, 100%), 1fr)); gap: .55rem 1.25rem; padding: 0; list-style: none; }
li { display: flex; align-items: center; gap: .75rem; margin: 0; line-height: 1.3; }
