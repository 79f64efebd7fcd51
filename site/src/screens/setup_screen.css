.setup {
  display: grid;
  grid-template: "welcome welcome" "players cast" auto "clocks cast" auto "scripts cast" 1fr "start start" / 21rem 1fr;
  gap: 1.25rem;
  width: min(100%, 68rem);
  margin-inline: auto;
  padding: 0 1rem;
}

.welcome {
  grid-area: welcome;
  display: grid;
  grid-template-columns: 1fr 21rem;
  align-items: center;
  gap: 1rem 3rem;
  padding: 0 1rem 1.25rem;
}

.welcome h1 { margin-block: .5rem .75rem; font-size: clamp(2.3rem, 5.2vw, 3.5rem); }
.welcome p:last-child { max-width: 32rem; font-size: 1.15rem; }

.scene { position: relative; padding-top: 3.4rem; isolation: isolate; }

.lurker {
  position: absolute;
  top: 0;
  right: 14%;
  z-index: -1;
  font-size: 4.6rem;
  line-height: 1;
  animation: lurk 7s ease-in-out infinite;
}

@keyframes lurk {
  0%, 60%, 100% { translate: 0 0; }
  72%, 86% { translate: 0 3.6rem; }
}

.players { grid-area: players; }
.players form { display: flex; flex-direction: row; gap: .5rem; }
.players input { flex: 1; min-width: 0; }
.players .name { flex: 1; font-weight: 600; overflow-wrap: anywhere; }

/* A refusal is scrolled clear of the bar at the bottom, with its field still showing above it. */
.players [role=alert] { scroll-margin-block: 3.5rem 7rem; }

.clocks { grid-area: clocks; }
.clocks [aria-pressed=true] { background: var(--honey); color: #1c1226; font-weight: 700; }
.clocks .segmented { display: flex; margin-top: -.35rem; }
.clocks .segmented button { flex: 1; padding-inline: 0; }

.scripts { grid-area: scripts; gap: .4rem; }
.scripts label { display: flex; align-items: center; justify-content: space-between; font-family: var(--font-heading); font-size: 1.25rem; font-weight: 700; }

.cast { grid-area: cast; }
.cast header { display: flex; flex-wrap: wrap; justify-content: space-between; gap: 0 1rem; }

.roles {
  display: grid;
  grid-template-columns: repeat(auto-fill, minmax(min(17rem, 100%), 1fr));
  gap: .6rem;
}

.role {
  display: grid;
  grid-template-columns: auto 1fr auto;
  align-items: center;
  gap: .75rem;
  padding: .65rem .8rem;
  border: 1px dashed var(--line);
  border-radius: var(--radius);
  cursor: pointer;
  transition: background .2s, border-color .2s;
}

.role:has(:checked) { border: 1px solid #f6c45380; background: #f6c45314; }
.role:has(:disabled) { cursor: default; opacity: 1; }
.role input { grid-area: 1 / 3; margin: 0; }
.role :global(.face) { font-size: 2.2rem; transition: filter .2s; }
.role:not(:has(:checked)) :global(.face) { filter: grayscale(1) opacity(.55); }
.role :global(small) { font-weight: 400; line-height: 1.3; }

.setup > footer {
  grid-area: start;
  display: flex;
  align-items: center;
  justify-content: space-between;
  gap: 1rem;
  padding: .75rem 1.25rem;
  border: 1px solid var(--line);
  border-bottom: 0;
  border-radius: 1.25rem 1.25rem 0 0;
  background: #241d47;
}

/* Until there are enough players, the button would only cover the place where they're added. */
.setup > footer.in-reach { position: sticky; bottom: 0; z-index: 5; }
.setup > footer button { flex: none; }

@media (width < 48rem) {
  .setup { grid-template: "welcome" "players" "cast" "clocks" "scripts" "start" / minmax(0, 1fr); }
  .welcome { grid-template-columns: minmax(0, 1fr); gap: 0; padding: 0 0 .5rem; text-align: center; }
  .welcome p:last-child { margin-inline: auto; font-size: 1rem; }
  .scene { width: min(100%, 15rem); margin-inline: auto; }
  .setup > footer { margin-inline: -1rem; padding-inline: 1rem; font-size: .9rem; }
}
