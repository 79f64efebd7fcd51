.cabinet {
  container-type: inline-size;
  width: min(100%, var(--cabinet-width, 30rem));
  margin-inline: auto;
  user-select: none;
}

.shelves {
  position: relative;
  aspect-ratio: 3 / 1.95;
  border: 2.4cqw solid #8a5630;
  border-top-width: 4cqw;
  border-top-color: #a56a3b;
  border-radius: 4cqw 4cqw 2cqw 2cqw;
  background: #8a5630;
  box-shadow: 0 1.4cqw 0 #57341b, 0 5cqw 9cqw #0008;
}

.cupboard, .snack, .shelves :global(.on-cupboard) {
  position: absolute;
  top: calc(var(--row) * 50% + 1cqw);
  left: calc(var(--column) * 100% / 3 + 1cqw);
  width: calc(100% / 3 - 2cqw);
  height: calc(50% - 2cqw);
}

.cupboard {
  display: grid;
  align-items: end;
  overflow: hidden;
  border-radius: 8cqw 8cqw 1.4cqw 1.4cqw;
  background: radial-gradient(circle at 50% 45%, transparent, #140c1e99 80%);
  background-color: color-mix(in oklab, var(--paint) 62%, #20142a);
  box-shadow: inset 0 1.4cqw 2.4cqw #0008;
  transition: background-color .4s;
}

.cupboard.dim { background-color: color-mix(in oklab, var(--paint) 14%, #140c1e); }
.cupboard.dim .label { opacity: .65; }

.label {
  background: var(--paint);
  color: #1c1226;
  font-size: max(.7rem, 3.7cqw);
  font-weight: 700;
  line-height: 1.6;
  text-align: center;
}

.cupboard.locked::before {
  content: "🔒";
  position: absolute;
  inset: 0 0 6cqw;
  z-index: 2;
  padding: 2cqw 2.5cqw;
  background: repeating-linear-gradient(90deg, transparent 0 4cqw, #d9d4e8b0 4cqw 4.7cqw);
  font-size: 8cqw;
  line-height: 1;
  text-align: right;
  animation: drop-bars .5s ease-out;
}

.snack {
  z-index: 1;
  display: grid;
  place-items: center;
  padding-bottom: 4cqw;
  font-size: 14cqw;
  line-height: 1;
  filter: drop-shadow(0 .8cqw .6cqw #0007);
  transition: top .9s ease-in-out, left .9s ease-in-out, opacity .9s ease-in, scale .9s;
}

.snack.stolen { opacity: 0; scale: 1.6; }

@keyframes drop-bars { from { translate: 0 -100%; } }
