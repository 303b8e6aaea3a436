@import "stet/look";

@palette { color: #e9b83a; gray: warm }

:root {
  --font-sans: Georgia, "Iowan Old Style", "Times New Roman", serif;
  --font-heading: var(--font-sans);
  --font-size: 1rem;
  --felt: #22352f;
  --linen: #f3ead7;
  --ink: #2f2b3b;
  --gold: #f7c948;
}

/* The cloth lies on a table of green felt, with a tray of controls beside it. */
main {
  display: grid;
  grid-template: minmax(0, 1fr) auto / minmax(0, 1fr);
  height: 100dvh;
  background: var(--felt);
  color: var(--linen);
  outline: none;
}

@media (orientation: landscape) {
  main.on-sampler {
    grid-template: minmax(0, 1fr) / minmax(0, 82dvh) min(26rem, 55vw);
    justify-content: center;
  }
}

canvas {
  width: 100%;
  height: 100%;
  user-select: none;
  -webkit-tap-highlight-color: transparent;
}

.on-race canvas { touch-action: none }

.tray {
  position: relative;
  background: var(--felt);
  box-shadow: 0 -2px 10px rgb(0 0 0 / 0.35);
}

/* A button is a scrap of cloth, tacked down round its edge. */
.patch {
  display: grid;
  justify-items: center;
  gap: 0;
  height: auto;
  padding: 0.55rem 1rem;
  border: 2px dashed color-mix(in srgb, currentColor 45%, transparent);
  border-radius: 0.4rem;
  margin: 3px;
  background: var(--cloth, var(--linen));
  box-shadow: 0 0 0 3px var(--cloth, var(--linen)), 0 4px 5px 2px rgb(0 0 0 / 0.35);
  color: var(--ink);
  font: bold 1.05rem/1.15 var(--font-heading);
  outline-offset: 5px;
  cursor: pointer;
}

.patch:hover { --cloth: var(--gold) }
.patch small { color: inherit; font-style: italic; font-weight: normal }

.corner { position: fixed; top: 0.6rem; right: 0.6rem; z-index: 1; display: flex; gap: 0.4rem }
.corner .patch { align-content: center; padding: 0.4rem 0.55rem }

/* An upright phone shows the title even during a race, so the buttons get a row above the cloth. */
@media (max-width: 46rem) and (orientation: portrait) {
  main { grid-template-rows: auto minmax(0, 1fr) auto }
  .corner { position: static; order: -1; justify-content: end; padding: 0.15rem 0.6rem }
}

dialog.pause { width: 18rem; background: var(--felt); color: var(--gold); text-align: center }
.pause h2 { margin: 0; font: italic 1.6rem var(--font-heading) }
.pause .patch { width: 100%; margin: 0.9rem 0 0 }
