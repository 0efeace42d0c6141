@import "stet/look";

@palette { color: #a6f04a; gray: cool }

:root {
  --font-heading: "Iowan Old Style", "Palatino Linotype", Palatino, Georgia, serif;
  --solvent: #b6ff5c;
  --gold: #ffd23c;
  --space: #090a1c;
  --orb-rim: #0c0d22;
  --panel: #13152e;
  --raised: #292d55;
  --line: rgb(190 200 255 / 0.14);
  --bar-height: 3.75rem;
  --notebook-width: 23rem;
}

body {
  background: url(/stars.svg), radial-gradient(ellipse at 35% 45%, #191a40, var(--space) 75%) var(--space);
}

.game { min-height: 100dvh; background: none; }

main {
  display: grid;
  grid-template-columns: minmax(0, 1fr) var(--notebook-width);
  align-items: center;
  justify-items: center;
  max-width: calc(100dvh + var(--notebook-width) + 14rem);
  margin-inline: auto;
  padding-inline-end: 1.25rem;
}

/* The picture */

.stage {
  position: relative;
  width: min(100%, 100dvh - var(--bar-height));
  aspect-ratio: 1;
  cursor: crosshair;
  touch-action: none;
  user-select: none;
}

.stage.busy { cursor: default; }
.stage canvas { position: absolute; inset: 0; width: 100%; height: 100%; }

/* The notebook */

.notebook {
  display: grid;
  grid-template-columns: minmax(0, 1fr);
  width: 100%;
  border: 1px solid var(--line);
  border-radius: 1rem;
  background: var(--panel);
}

.notebook > * { padding: 0.8rem 1.1rem; }
.notebook > * + * { border-top: 1px solid var(--line); }

/* Each layout, at the end of this file, puts these parts in its own order. */
.notebook > hgroup { grid-area: name; }
.notebook > .purse { grid-area: purse; }
.notebook > .treasures { grid-area: treasures; }
.notebook > .ledger { grid-area: ledger; }
.notebook > .throwing { grid-area: throwing; }

.dial {
  display: grid;
  grid-template-columns: 4rem auto minmax(0, 1fr) auto 3.1rem;
  align-items: center;
  gap: 0.2rem;
  margin: 0;
  padding: 0;
  border: 0;
}

.dial label { font-weight: normal; }
.dial input { accent-color: var(--solvent); touch-action: pan-y pinch-zoom; }
.reading { font-variant-numeric: tabular-nums; text-align: end; }
.buttons { display: flex; gap: 0.5rem; margin-top: 0.6rem; }
.buttons button { min-height: 2.75rem; }
.buttons button:not(.primary) { background: var(--raised); }
.buttons button:hover { filter: brightness(1.12); }
#go { flex: 1; background: var(--solvent); color: #14240a; font-size: 1rem; font-weight: 650; }

.notebook h2 { font-size: 1.6rem; line-height: 1.15; }
.notebook p { margin: 0; }
.notebook hgroup p { margin-top: 0.2rem; color: var(--muted-foreground); font-size: 0.875rem; }

.treasures { display: grid; gap: 0.3rem; margin: 0; list-style: none; }
.treasures li { display: flex; align-items: center; gap: 0.55rem; margin: 0; }
.treasures .name { flex: none; }
.treasures small { color: var(--muted-foreground); }
.treasures small::before { content: "· "; }
.jewel { flex: none; width: 1.25rem; }

/* A remark that wraps takes no more height, so that the dials stay still as it changes. */
.remark { margin-block: -0.25rem; margin-inline-start: auto; font-size: 0.85rem; line-height: 0.95; text-align: end; }
.tone-plain { color: var(--muted-foreground); }
.tone-good { color: var(--solvent); }
.tone-dry { color: #d2a6ff; }
.tone-warning { color: #ffc86b; }
.tone-bad { color: #ff8b96; }

.ledger { font-variant-numeric: tabular-nums; }
.ledger p { display: flex; align-items: baseline; justify-content: space-between; }
.ledger dl { display: grid; grid-template-columns: repeat(3, 1fr); gap: 0; margin: 0; font-size: 0.8rem; }
.ledger dl div { display: block; }
.ledger dt { color: var(--foreground); font-size: inherit; font-weight: normal; }
.ledger dd { margin: 0 0 0 1rem; color: var(--muted-foreground); }

@media (width <= 56rem) {
  .ledger dl { font-size: 0.75rem; }
}

.gauge {
  display: flex;
  height: 0.6rem;
  margin-block: 0.4rem 0.55rem;
  overflow: hidden;
  border-radius: 1rem;
  background: var(--line);
}

.swatch { display: inline-block; width: 0.65rem; height: 0.65rem; margin-inline-end: 0.35rem; border-radius: 50%; }
.solvent { background: var(--solvent); }
.rock-chalk { background: #eaddc3; }
.rock-clay { background: #c6653f; }
.rock-iron { background: #66728a; }

/* The status has room for two lines, so that the dials stay still as it changes. */
.throwing [role="status"] { display: flex; align-items: center; min-height: 2.6rem; margin-bottom: 0.3rem; font-size: 0.9rem; line-height: 1.3; }
.throwing .verdict { color: var(--solvent); font: 1.1rem / 1.15 var(--font-heading); }

/* An expedition */

.purse { display: flex; justify-content: space-between; gap: 0.5rem; margin: 0; font-variant-numeric: tabular-nums; }
:is(.purse, .summary dl) div { display: block; }
.purse div:last-child { text-align: end; }
:is(.purse, .summary) dt { color: var(--muted-foreground); font-size: 0.75rem; font-weight: normal; }
:is(.purse, .summary) dd { margin: 0; font-size: 1rem; font-weight: 650; line-height: 1.2; white-space: nowrap; }
.notebook .coins { color: var(--gold); }
.treasures .coins { display: block; font-size: 0.8rem; line-height: 1; }
#go[aria-disabled="true"] { background: none; box-shadow: inset 0 0 0 1px var(--line); color: var(--muted-foreground); cursor: default; }

.summary table { width: 100%; min-width: 0; table-layout: auto; font-size: 0.85rem; }
.summary :is(col, th, td) { width: auto; min-width: 0; }
.summary :is(th, td) { height: auto; padding: 0.25rem 0.3rem; background: none; }
.summary dl { display: grid; grid-template-columns: 1fr 1fr; gap: 0.4rem 0.5rem; margin: 0.7rem 0 0; }
.summary .buttons button { flex: 1; }
dialog.confirm { border: 1px solid var(--line); background: var(--panel); }

/* The bar along the top */

.bar {
  display: flex;
  align-items: center;
  gap: 0.5rem 1.5rem;
  min-height: var(--bar-height);
  padding-inline: 1.25rem;
}

.bar h1 { flex: 1; margin: 0; font: 1.35rem / 1.1 var(--font-heading); }
.bar h1 em { color: var(--solvent); }
.tools { display: flex; }
.set-out { flex: none; border-radius: 2rem; background: var(--raised); color: var(--gold); }
.set-out[aria-current] { box-shadow: 0 0 0 2px var(--solvent); }
.planets { display: flex; align-items: center; gap: 0.5rem; }

.orb {
  display: block;
  flex: none;
  width: 2.3rem;
  height: 2.3rem;
  padding: 3px;
  border-radius: 50%;
  background: conic-gradient(var(--gold) var(--share, 0%), var(--line) 0);
}

.orb span {
  display: grid;
  width: 100%;
  height: 100%;
  place-items: center;
  border: 2px solid var(--orb-rim);
  border-radius: 50%;
  background: radial-gradient(circle at 35% 30%, hsl(var(--hue) 40% 38%), hsl(var(--hue) 45% 18%));
  color: #fff;
  font-size: 0.8rem;
  font-weight: 650;
}

.orb.perfect svg { color: var(--gold); fill: currentColor; }
.orb:hover span { filter: brightness(1.3); }
.orb[aria-current] { box-shadow: 0 0 0 2px var(--orb-rim), 0 0 0 4px var(--solvent); }

/* On a small laptop, the bar is drawn tighter. */
@media (56rem < width <= 62rem) {
  .bar { gap: 0.25rem 0.5rem; }
  .bar h1 { font-size: 1.05rem; }
}

/* On a tablet or a phone, the bar is tight and its buttons are smaller. */
@media (width <= 56rem) {
  .bar { gap: 0.25rem 0.5rem; padding: 0.5rem 0.75rem 0; }
  .bar h1 { font-size: min(1.05rem, 4vw); }
  .set-out { min-height: 2.1rem; padding: 0 0.5rem; font-size: 0.8rem; }
  .set-out svg { display: none; }
  .orb { width: 2.1rem; height: 2.1rem; }

  /* Upright, the planets have a second row to themselves. */
  @media (orientation: portrait) {
    .bar { flex-wrap: wrap; }
    .planets { order: 1; justify-content: space-between; gap: 0; width: 100%; }
  }

  /* A phone on its side has one row, with no room for the title as well as the buttons. */
  @media (orientation: landscape) and (width <= 50rem) {
    .bar { justify-content: space-between; gap: 0.25rem; }
    .bar h1 { position: absolute; clip-path: inset(50%); }
    .planets { gap: 0.15rem; }
  }
}

/* The help */

.help { width: min(44rem, 100vw - 2rem); max-width: none; border: 1px solid var(--line); background: var(--panel); }
.help header { display: flex; align-items: center; justify-content: space-between; }
.help li + li { margin-top: 0.4rem; }
.help strong { color: var(--solvent); }
.help h3 { margin-top: 1rem; }
.help .shortcuts { display: block; columns: 2; column-gap: 2rem; }

/*
The three layouts of the planet and the notebook: roomy, upright and sideways. Every screen gets just one, so each can
be read by itself. In all of them, the planet, the button that throws and any purse show without scrolling.
*/

/* Roomy, for a laptop or a large tablet. The notebook is beside the planet, and begins with the planet's name. */
@media (width > 56rem) and (height > 32rem) {
  .notebook { grid-template-areas: "name" "purse" "treasures" "ledger" "throwing"; }

  /* If the notebook may not fit, the dials come before the treasures, and the planet stays in view as they scroll. */
  @media (height <= 49rem) {
    .notebook { grid-template-areas: "name" "purse" "throwing" "treasures" "ledger"; }
    .stage { position: sticky; top: 0; align-self: start; }
  }
}

/* Upright, for a phone or a tablet. The notebook is below the planet, and begins with the purse and the dials. */
@media (orientation: portrait) and (width <= 56rem) {
  main { grid-template-columns: minmax(0, 1fr); padding: 0 0 0.75rem; }
  .notebook { grid-template-areas: "purse" "throwing" "treasures" "name" "ledger"; width: min(100% - 1.5rem, 34rem); }
  .notebook > .purse { padding-block: 0.5rem 0; border-top: 0; }
  .notebook > .throwing { padding-top: 0.4rem; border-top: 0; }
  .notebook > hgroup { border-top: 1px solid var(--line); }
  .purse dd { font-size: 0.9rem; }

  /* The planet gets the height that the rest of the first screen leaves. These are a touch screen's heights, with gaps. */
  .stage {
    --two-row-bar: 6rem;
    --status: 3.375rem;
    --four-dials: 9rem;
    --buttons: 3.375rem;
    --height-left: calc(100dvh - var(--two-row-bar) - var(--status) - var(--four-dials) - var(--buttons));
    --picture: var(--height-left);
    --smallest-picture: 12.5rem;
    width: min(100%, 62dvh, max(var(--smallest-picture), var(--picture)));
  }

  /* An expedition has a purse too. Once the picture is a fair size, it also lets the top of the treasures show. */
  main:has(.expedition) .stage {
    --purse: 2.75rem;
    --fair-picture: 17rem;
    --glimpse: 1.5rem;
    --left-by-purse: calc(var(--height-left) - var(--purse));
    --picture: clamp(var(--left-by-purse) - var(--glimpse), var(--fair-picture), var(--left-by-purse));
  }

  /* On a short phone, even the smallest picture leaves too little for an expedition, so its status goes below the buttons. */
  @media (height <= 37rem) {
    .expedition > .throwing:has(.controls) { display: flex; flex-direction: column-reverse; gap: 0.3rem; }
  }
}

/* Sideways, for a phone on its side or a small window. The notebook is beside the planet, and begins with the purse and the dials. */
@media (orientation: landscape) and ((width <= 56rem) or (height <= 32rem)) {
  .notebook { grid-template-areas: "purse" "throwing" "treasures" "name" "ledger"; }
  .notebook > .purse { padding-block: 0.5rem 0; border-top: 0; }
  .notebook > .throwing { padding-top: 0.4rem; border-top: 0; }
  .notebook > hgroup { border-top: 1px solid var(--line); }
  .purse dd { font-size: 0.9rem; }

  /* If the notebook may not fit, the planet stays in view as it scrolls. */
  @media (height <= 49rem) {
    .stage { position: sticky; top: 0; align-self: start; }
  }

  /* On a phone, or in a window as narrow as one, a slimmer notebook leaves more for the planet. */
  @media (height <= 32rem) or (width <= 38rem) {
    :root { --notebook-width: 20rem; }
  }

  /* On a phone, a slimmer bar leaves the planet more height. */
  @media (height <= 32rem) {
    :root { --bar-height: 3rem; }
    .bar { padding-block: 0; }
    .notebook { margin-bottom: 0.5rem; }
  }

  /* On a small phone, the status goes below the buttons. */
  @media (height <= 22.5rem) {
    .throwing:has(.controls) { display: flex; flex-direction: column-reverse; gap: 0.3rem; }
    .controls .buttons { margin-top: 0.3rem; }
  }

  /* On the smallest phone, a purse and four dials leave no room for the buttons, so those go above the dials. */
  @media (height <= 19rem) {
    .expedition .controls { display: flex; flex-direction: column; }
    .expedition .controls .buttons { order: -1; margin-block: 0 0.3rem; }
  }
}
