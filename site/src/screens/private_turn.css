.private { gap: 1rem; max-width: 34rem; padding-top: .5rem; outline: none; }

header { display: grid; grid-template-columns: 1fr auto auto; align-items: center; gap: .2rem .5rem; width: 100%; text-align: start; }
.seconds { font-weight: 700; font-variant-numeric: tabular-nums; }

.fuse { grid-column: 1 / -1; height: .4rem; overflow: hidden; border-radius: 1rem; background: var(--muted); }

.fuse::before {
  content: "";
  display: block;
  width: calc(var(--left) * 100%);
  height: 100%;
  background: var(--honey);
  transition: width 1s linear;
}

.role-card { display: grid; grid-template-columns: auto 1fr; align-items: center; gap: .15rem 1rem; width: 100%; text-align: start; }
.role-card .face { grid-row: span 2; font-size: clamp(3.4rem, 14vw, 5rem); line-height: 1.1; }
.role-card h1 { align-self: end; font-size: clamp(1.4rem, 6vw, 2.1rem); }
.power { align-self: start; line-height: 1.3; }

.goal {
  grid-column: 1 / -1;
  margin-top: .6rem;
  padding: .55rem .9rem;
  border-radius: var(--radius);
  background: var(--muted);
  line-height: 1.35;
}

.script :is(.power, .goal) { font-weight: 700; overflow-wrap: anywhere; }
.role-card.script .face { font-size: 2.2rem; }
.script + .notebook { gap: .3rem; --hour-width: 3rem; }

.on-cupboard { z-index: 3; border-radius: 8cqw 8cqw 1.4cqw 1.4cqw; background: none; cursor: pointer; }

/* A phone keeps `:hover` on whatever was tapped, which would ring a tap that came too soon. */
@media (hover: hover) { .on-cupboard:hover { box-shadow: 0 0 0 .5cqw #fff8; } }

.on-cupboard[aria-pressed=true] { box-shadow: 0 0 0 1.1cqw #fff; }

.plan { margin-top: .5rem; line-height: 1.35; }
.plan small { display: block; color: var(--muted-foreground); }

.notebook { width: 100%; padding: 1rem; font-size: clamp(.95rem, 3.6vw, 1.15rem); }

.private > h1 { margin-block: 1.5rem .5rem; }
.ballot { display: grid; grid-template-columns: repeat(auto-fit, minmax(min(8.5rem, 100%), 1fr)); gap: .75rem; width: 100%; }
.ballot button { min-height: 4rem; padding-inline: .5rem; white-space: normal; overflow-wrap: anywhere; }
.ballot [aria-pressed=true] { background: var(--honey); color: #1c1226; }

/* A turn has to fit without scrolling, or the table could see who has the most to read. */
@media (height < 44rem), (height < 48rem) and (width < 22.5rem) {
  .private { gap: .6rem; padding-bottom: .5rem; --cabinet-width: max(14rem, (100dvh - 20rem) * 1.4); }
  .role-card .face { font-size: 3.2rem; }
  .role-card h1 { font-size: 1.35rem; }
  .power, .goal, .plan, .notebook { font-size: .9rem; }
  .goal { margin-top: .3rem; padding-block: .4rem; }
  .notebook { padding: .7rem .8rem; }
  .private > h1 { margin-block: .25rem 0; }
  .ballot button { min-height: 3.25rem; font-size: 1rem; }
}

@media (height < 34.5rem), (height < 38rem) and (width < 22.5rem) {
  .private { gap: .4rem; padding: .25rem .5rem; }
  .eyebrow { font-size: .7rem; letter-spacing: 0; }
  .power, .goal, .plan, .plan small, .notebook { font-size: .82rem; }
  .notebook { padding: .5rem .7rem; --hour-width: 3.8rem; }
  .notebook :global(.clues) { gap: .2rem; }
  .private > h1 { font-size: 1.35rem; }
  .ballot { gap: .4rem; }
  .ballot button { min-height: 2.75rem; padding-block: 0; font-size: .9rem; line-height: 1.1; }
}

/* The Fox's script has the Raccoon's name in most of its lines, so it needs more room than clues. */
@media (height < 28rem), (height < 44rem) and (width < 22.5rem) {
  .script + .notebook { font-size: .82rem; }
  .script + .notebook :global(li) { line-height: 1.2; }
  .script + .notebook :global(li.starts-hour:not(:first-child)) { margin-top: .1rem; padding-top: .3rem; }
}

@media (height < 20rem) { .script + .notebook { font-size: .78rem; } }

/* On a phone that's held sideways, the role goes on the left, and what to read or tap on the right. */
@media (height < 28rem) and (orientation: landscape) {
  .private {
    display: grid;
    grid-template: "top task" auto "role task" auto "plan task" 1fr / minmax(0, 5fr) minmax(0, 6fr);
    align-items: start;
    gap: .2rem .75rem;
    max-width: 52rem;
    --cabinet-width: calc((100dvh - 2rem) * 1.5);
  }

  header { grid-area: top; }
  .role-card, .private > h1 { grid-area: role; }
  .role-card .face { font-size: 2.4rem; }
  .role-card h1 { font-size: 1.15rem; }
  .plan { grid-area: plan; margin-top: 0; }
  .notebook, .ballot, .private :global(.cabinet) { grid-area: task; align-self: center; }
}
