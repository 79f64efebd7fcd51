.announcement { justify-content: center; padding-bottom: 3rem; }
.announcement button { max-width: 100%; white-space: normal; overflow-wrap: anywhere; }
.announcement > .big { min-width: min(16rem, 100%); }

.another-go { min-height: 2.6rem; padding: .4rem 1rem; border-radius: 1.3rem; font-size: .9rem; }

.opening {
  display: grid;
  grid-template-columns: repeat(auto-fit, minmax(min(20rem, 100%), 1fr));
  align-items: center;
  gap: 1.75rem 2.5rem;
  width: 100%;
}

/* The opening has more to show, so it gives up its emblem. */
.announcement:has(.opening) .emblem { display: none; }

.queue { display: flex; flex-wrap: wrap; justify-content: center; gap: .4rem; margin-top: 1rem; padding: 0; list-style: none; }
.queue li { margin: 0; padding: .2rem .8rem; border: 1px solid var(--line); border-radius: 1rem; }
.queue .done { border-color: transparent; color: var(--muted-foreground); }
.queue [aria-current=true] { border-color: var(--honey); color: var(--honey); font-weight: 700; }

.sky {
  --reach: 8.5rem;
  position: relative;
  display: grid;
  place-items: end center;
  width: calc(2 * var(--reach));
  height: var(--reach);
  margin-top: 2rem;
  border: 2px dashed var(--line);
  border-bottom: 2px solid var(--line);
  border-radius: var(--reach) var(--reach) 0 0;
}

.hour { padding-bottom: .75rem; font: 700 2rem var(--font-heading); }

/* The moon swings round the middle of the horizon, a tenth of the way in each hour. */
.moon {
  position: absolute;
  bottom: -1.25rem;
  font-size: 2.5rem;
  line-height: 1;
  transform: rotate(calc(var(--hour) * 18deg - 72deg)) translateY(calc(-1 * var(--reach)));
  transition: transform 1s linear;
}

/* The main button and the offer have to be in sight without scrolling, since an offer doesn't last. */
@media (height < 40rem) {
  .announcement { gap: .7rem; padding-block: .25rem 1rem; }
  .emblem { font-size: 2.75rem; }
  h1 { font-size: clamp(1.5rem, 4vw, 2.1rem); }
  .lead { font-size: 1rem; line-height: 1.35; }
  .queue { margin-top: .25rem; }
  .sky { --reach: 6.5rem; margin-top: 1.25rem; }
}

@media (height < 28rem) {
  .announcement { gap: .5rem; padding-block: 0 .5rem; }
  .emblem { display: none; }
  h1 { font-size: 1.4rem; }
  .lead { font-size: .9rem; }
  .announcement > .big { min-height: 2.75rem; }
  .sky { --reach: 4.5rem; margin-top: .75rem; }
  .hour { padding-bottom: .25rem; font-size: 1.25rem; }
  .moon { bottom: -.75rem; font-size: 1.5rem; }
}
