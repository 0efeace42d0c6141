@import "stet/look";

@palette { color: #a6f04a; gray: cool }

:root {
  --font-heading: "Iowan Old Style", "Palatino Linotype", Palatino, Georgia, serif;
  --solvent: #b6ff5c;
  --line: rgb(190 200 255 / 0.14);
  --bar-height: 3.75rem;
  --notebook-width: 23rem;
}

body {
  background: url(/stars.svg), radial-gradient(ellipse at 35% 45%, #191a40, #090a1c 75%) #090a1c;
}

.game { min-height: 100dvh; background: none; }

main {
  display: grid;
  grid-template-columns: minmax(0, 1fr) var(--notebook-width);
  align-items: center;
  justify-items: center;
  max-width: calc(100dvh + var(--notebook-width) + 14rem);
  margin-inline: auto;
  padding-inline-end: 1.25rem;
}

.stage {
  position: relative;
  width: min(100%, 100dvh - var(--bar-height));
  aspect-ratio: 1;
  cursor: crosshair;
  touch-action: none;
  user-select: none;
}

.stage.busy { cursor: default; }
.stage canvas { position: absolute; inset: 0; width: 100%; height: 100%; }

.notebook {
  display: flex;
  flex-direction: column;
  width: 100%;
  border: 1px solid var(--line);
  border-radius: 1rem;
  background: #13152e;
}

.notebook > * { padding: 0.8rem 1.1rem; }
.notebook > * + * { border-top: 1px solid var(--line); }

.dial {
  display: grid;
  grid-template-columns: 4rem auto minmax(0, 1fr) auto 2.6rem;
  align-items: center;
  gap: 0.2rem;
  margin: 0;
  padding: 0;
  border: 0;
}

.dial label { font-weight: normal; }
.dial input { accent-color: var(--solvent); }
.reading { font-variant-numeric: tabular-nums; text-align: end; }
.buttons { display: flex; gap: 0.5rem; margin-top: 0.6rem; }
.buttons button { min-height: 2.75rem; }
#go { flex: 1; background: var(--solvent); color: #14240a; font-size: 1rem; font-weight: 650; }
