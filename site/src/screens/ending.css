h1 { outline: none; }
.winners { color: var(--honey); font-size: 1.35rem; font-weight: 700; }

.finale { position: relative; padding: 1rem 1.75rem; font-size: 5.5rem; line-height: 1; animation: gloat .9s ease-in-out 4; }
.loot { position: absolute; right: .4rem; bottom: .4rem; font-size: 2.8rem; }

.finale.caught { overflow: hidden; border: .3rem solid #d9d4e8; border-radius: 4rem 4rem .6rem .6rem; animation: none; }

.finale.caught::after {
  content: "";
  position: absolute;
  inset: 0;
  background: repeating-linear-gradient(90deg, transparent 0 1.25rem, #d9d4e8 1.25rem 1.5rem);
  animation: slam .7s ease-in;
}

@keyframes slam { from { translate: 0 -100%; } }
@keyframes gloat { 25% { rotate: -8deg; } 75% { rotate: 8deg; } }

.recap { display: grid; grid-template-columns: repeat(auto-fill, minmax(min(24rem, 100%), 1fr)); gap: 1rem; width: 100%; padding-bottom: 2rem; --cabinet-width: 17rem; }
.spares { margin-top: .5rem; }

.player { font-size: .95rem; }
.player.winner { border-color: #f6c45380; }
.player header { display: grid; grid-template-columns: auto 1fr; align-items: center; gap: 0 .75rem; }
.player h2 { overflow-wrap: anywhere; }
.face { grid-row: span 2; font-size: 2.6rem; line-height: 1; }
.wins, .said { color: var(--muted-foreground); }

.alibi { display: grid; gap: .4rem; padding: .75rem; border: 1px dashed #ff8c7e; border-radius: var(--radius); --hour-width: 3.6rem; }
.alibi h3 { color: var(--muted-foreground); font: inherit; overflow-wrap: anywhere; }
