h1 { font-size: clamp(1.4rem, 5vw, 2.6rem); }

.timeline { display: flex; justify-content: center; width: 100%; padding: 0; list-style: none; }
.timeline li { display: grid; flex: 0 1 4.2rem; align-content: start; justify-items: center; gap: .2rem; min-width: 0; height: 4rem; margin: 0; }
.timeline small { color: var(--muted-foreground); font-size: .7rem; white-space: nowrap; }

.timeline .face {
  display: grid;
  place-items: center;
  width: clamp(2.2rem, 8vw, 2.8rem);
  aspect-ratio: 1;
  border-radius: 50%;
  background: var(--muted);
  font-size: clamp(1.2rem, 4.5vw, 1.6rem);
  line-height: 1;
}

.timeline [aria-current=true] .face { box-shadow: 0 0 0 2px var(--honey); }
.timeline [aria-current=true] small { color: var(--honey); }

.scene {
  display: grid;
  grid-template-columns: repeat(auto-fit, minmax(min(20rem, 100%), 1fr));
  align-content: start;
  align-items: center;
  gap: 1.25rem 2rem;
  width: 100%;
  margin-bottom: .5rem;
}

.deeds { gap: .5rem; font-size: clamp(1rem, 2.4vw, 1.3rem); line-height: 1.35; animation: rise .5s; }

.deeds em { color: var(--muted-foreground); font-family: var(--font-heading); font-size: .9em; }

.actor {
  z-index: 3;
  display: grid;
  place-items: end start;
  margin: -2.5cqw 0 0 -3.5cqw;
  font-size: 13cqw;
  line-height: 1;
  filter: drop-shadow(0 0 1cqw #000);
  animation: tiptoe .8s ease-out;
}

@keyframes tiptoe {
  from { opacity: 0; translate: -12cqw 0; }
  35% { rotate: -9deg; }
  70% { rotate: 7deg; }
}

/* On a phone the words are under the pantry, and it shouldn't jump about as their length changes. */
@media (width < 44rem) {
  h1 { font-size: 1.2rem; }
  .timeline li { height: 3.3rem; }
  .scene { gap: 1rem; min-height: 24rem; margin-bottom: 0; --cabinet-width: max(15rem, (100dvh - 29rem) * 1.4); }
  .deeds { gap: .3rem; padding: .75rem .9rem; font-size: .95rem; }
}
