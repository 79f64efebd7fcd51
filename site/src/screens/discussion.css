.discussion { gap: .75rem; outline: none; }

.talk-clock {
  position: sticky;
  top: .5rem;
  z-index: 5;
  display: flex;
  flex-wrap: wrap;
  align-items: center;
  justify-content: center;
  gap: .25rem .4rem;
  margin-block: .25rem .5rem;
  padding: .4rem clamp(.6rem, 3vw, 1.5rem);
  border: 1px solid var(--line);
  border-radius: 2.5rem;
  background: var(--card);
  box-shadow: 0 .5rem 1.5rem #0007;
}

.talk-clock button { min-height: 2.6rem; padding-inline: clamp(.5rem, 2vw, 1rem); font-size: clamp(.85rem, 3.4vw, 1rem); }

.time { margin-right: clamp(.1rem, 1.5vw, 1rem); font-size: clamp(1.7rem, 7vw, 3.2rem); font-weight: 700; font-variant-numeric: tabular-nums; line-height: 1.2; }
.time.low { color: #ff8c7e; }
.time.paused { opacity: .5; }

.board { display: grid; grid-template-columns: repeat(auto-fit, minmax(min(21rem, 100%), 1fr)); gap: 1rem; width: 100%; }
.board .wide { grid-column: 1 / -1; }

.story { display: grid; grid-template-columns: repeat(2, minmax(0, 1fr)); align-items: center; gap: .25rem .5rem; }
.story .name { grid-area: 1 / 1 / 2 / 3; display: flex; flex-wrap: wrap; align-items: center; gap: 0 .5rem; padding-right: 6rem; }
.story .link { grid-area: 1 / 2; justify-self: end; font-size: .85rem; }
.story select { width: 100%; }

.tags { z-index: 3; display: flex; flex-wrap: wrap; align-content: end; justify-content: center; gap: 2px; padding: 0 0 6.5cqw; list-style: none; }

.tags li {
  max-width: 100%;
  margin: 0;
  padding: 0 .45em;
  overflow: hidden;
  border-radius: 1em;
  background: var(--foreground);
  color: #1c1226;
  font-size: max(.7rem, 3.2cqw);
  font-weight: 700;
  line-height: 1.3;
  text-overflow: ellipsis;
  white-space: nowrap;
  animation: rise .3s;
}

/* A crowd goes two to a row, and then over the label, rather than onto the cupboard above. */
.tags:has(li:nth-child(4)) li { max-width: calc(50% - 1px); padding-inline: .2em; }
.tags:has(li:nth-child(7)) { padding-bottom: 0; }
