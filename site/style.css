@import "stet/look";

@palette { color: #f6c453 }

:root {
  --honey: #f6c453;
  --night: #15112e;
  --line: #ffffff26;
  --radius: .8rem;
  --font-size: 1rem;
  --font-heading: "Iowan Old Style", "Palatino Linotype", Palatino, Georgia, "DejaVu Serif", serif;
  background: var(--night);
}

/* The page is always dark, so these replace the palette's grays with the colors of a night sky. */
.app {
  --background: var(--night);
  --foreground: #fbf3e4;
  --card: #241d47;
  --popover: #241d47;
  --secondary: #3a3170;
  --accent: #3a3170;
  --muted: #2c2556;
  --muted-foreground: #c0b8dd;
  --border: #453c78;

  display: flex;
  flex-direction: column;
  min-height: 100dvh;
  background:
    radial-gradient(1.5px 1.5px at 40px 60px, #fffc, transparent) 0 0 / 330px 290px,
    radial-gradient(1px 1px at 150px 30px, #fffa, transparent) 0 0 / 210px 250px,
    radial-gradient(2px 2px at 260px 190px, #f6c453aa, transparent) 0 0 / 470px 410px,
    radial-gradient(90rem 40rem at 50% -12rem, #3b2d78, transparent),
    var(--background);
  color: var(--foreground);
}

h1 { font-size: clamp(1.8rem, 6vw, 2.9rem); line-height: 1.1; overflow-wrap: anywhere; text-wrap: balance; }
h2 { font-family: var(--font-heading); font-size: 1.25rem; }
h1, h2, h3, p, ul, ol { margin-block: 0; }
button { touch-action: manipulation; }

button.big {
  min-height: 3.25rem;
  padding-inline: 1.6rem;
  border-radius: 2rem;
  font-size: 1.1rem;
  font-weight: 700;
}

.eyebrow {
  color: var(--honey);
  font-size: .8rem;
  font-weight: 700;
  letter-spacing: .09em;
  text-transform: uppercase;
}

.stage {
  display: flex;
  flex: 1;
  flex-direction: column;
  align-items: center;
  gap: 1.25rem;
  width: 100%;
  max-width: 62rem;
  margin-inline: auto;
  padding: 1rem 1rem 1.5rem;
  text-align: center;
}

.emblem { font-size: 4.5rem; line-height: 1; animation: rise .5s ease-out; }
.lead { max-width: 36rem; color: var(--muted-foreground); font-size: 1.15rem; text-wrap: balance; }

@keyframes rise { from { opacity: 0; translate: 0 .75rem; } }

.panel {
  display: flex;
  flex-direction: column;
  gap: .75rem;
  min-width: 0;
  padding: 1.25rem;
  border: 1px solid var(--line);
  border-radius: 1.25rem;
  background: #1e1840;
  text-align: start;
}

.paint-red { --paint: #ff7565; }
.paint-yellow { --paint: #ffd95a; }
.paint-green { --paint: #7fd97a; }
.paint-blue { --paint: #6cb8ff; }
.paint-purple { --paint: #b995ff; }
.paint-pink { --paint: #ffa6d5; }

/* A hidden pointer lights nothing up. These undo the hover styles one by one, since turning pointer
   events off would also lose a tap or a click. test/hidden_pointer.mjs finds any that's missed. */
[data-pointer=hidden] {
  &, *, ::backdrop { cursor: none !important; }
  button.primary:hover { background-color: var(--primary); }
  button.danger:hover { background-color: var(--destructive-fill); }
  button.ghost:hover { background-color: transparent; }
  button.icon:hover, .segmented [aria-pressed=false]:hover { color: var(--muted-foreground); }
  :is(input, select):hover:not(:focus-visible, :checked) { border-color: var(--input); }
  input[role=switch]:hover:not(:focus-visible, :checked) { border-color: currentColor; }
  .sortable-handle:hover { --sortable-dots: color-mix(in srgb, currentColor 55%, transparent); }
  .on-cupboard[aria-pressed=false]:hover { box-shadow: none; }
}

@media (prefers-reduced-motion: reduce) {
  *, ::before, ::after { animation: none !important; transition: none !important; }
}
