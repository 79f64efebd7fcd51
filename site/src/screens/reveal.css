.reveal { justify-content: center; gap: clamp(.6rem, 2.5vw, 1.25rem); padding-bottom: 0; }

nav { position: sticky; bottom: 0; z-index: 5; display: flex; justify-content: center; gap: .6rem; width: 100%; padding-block: .75rem 1rem; }
nav .primary { min-width: 12rem; }

.again { display: flex; flex-wrap: wrap; align-items: center; justify-content: center; gap: .5rem; margin-bottom: .75rem; }

.again .primary { min-width: min(100%, 15rem); }

.votes { width: min(100%, 32rem); list-style: none; }
.votes li { display: grid; grid-template-columns: auto 1fr; align-items: baseline; gap: .2rem 1rem; margin: 0; }
.votes strong { font-size: 1.1rem; }
.votes span { color: var(--muted-foreground); font-size: .9rem; text-align: end; }

.bar {
  grid-column: 1 / -1;
  min-width: .6rem;
  height: .6rem;
  border-radius: 1rem;
  background: #7a6cc4;
  animation: grow 1s ease-out;
}

.accused .bar { background: var(--honey); }

@keyframes grow { from { width: 0; } }

@media (width < 44rem) { nav { background: linear-gradient(transparent, var(--night) .75rem); } }
