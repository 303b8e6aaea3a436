/* Nothing here changes size with its words, since that would jog the canvas during a race. */
.dashboard {
  display: grid;
  grid-template: "red commentary blue" 6rem / 1fr minmax(0, 1.1fr) 1fr;
  gap: 0.5rem 1rem;
  padding: 0.8rem 1.2rem;
  user-select: none;
}

.commentary { grid-area: commentary; align-self: center; text-align: center }
/* A head start and a ledge's advice can take three lines between them. */
.commentary p { height: 3.9em; margin: 0; line-height: 1.3 }
h2 { margin: 0 0 0.2rem; color: var(--gold); font: italic 1.4rem/1.2 var(--font-heading) }
h2 small { color: var(--linen); font-size: 0.9rem; white-space: nowrap }

.cab { display: flex; gap: 0.6rem; min-width: 0 }
.red { --team: #c41e2a; grid-area: red }
.blue { --team: #1860bf; grid-area: blue; flex-direction: row-reverse }

.cab .patch {
  --cloth: var(--team);
  flex: 0 0 9.5rem;
  align-content: center;
  gap: 0.3rem;
  padding: 0.2rem;
  color: white;
  font-size: 1.25rem;
  opacity: 1;
  touch-action: none;
}

.cab .patch:enabled:active { translate: 0 2px }
.patch small { font-size: 1rem }
kbd { border: 0; background: var(--linen); color: var(--ink); font: bold 0.85rem var(--font-sans) }

dl { display: grid; flex: 1; grid-template-columns: 1.4fr 1fr 1fr; align-items: center; gap: 0; max-width: 17rem; margin: 0 }
dl div { padding: 0.3rem 0; border-radius: 0.4rem; text-align: center }
dt { color: inherit; font-size: 0.85rem; font-style: italic }
dd { margin: 0; font-size: 1.6rem; font-variant-numeric: lining-nums tabular-nums; font-weight: bold; line-height: 1.2; white-space: nowrap }
dd :global(svg) { width: 0.7em; height: 0.7em; margin-right: 0.15em; vertical-align: baseline }
.gilded { background: var(--gold); color: var(--ink) }

@media (hover: none), (any-pointer: coarse) {
  kbd { display: none }
}

@media (max-width: 68rem), (max-height: 30rem) {
  .dashboard { grid-template-rows: 4rem; grid-template-columns: 1fr minmax(0, 1fr) 1fr; column-gap: 0.4rem; padding: 0.4rem 0.5rem; font-size: 0.8rem }
  .cab { gap: 0.3rem }
  .cab .patch { flex-basis: 6.2rem; font-size: 0.9rem }
  .patch small, dt, kbd, h2 small { font-size: 0.72rem }
  h2, dd { font-size: 1.05rem }
}

@media (max-width: 50rem) and (orientation: landscape) {
  .dashboard { grid-template: "commentary commentary" 2.1rem "red blue" 3.4rem / 1fr 1fr; row-gap: 0 }
  .commentary { display: flex; align-items: center; justify-content: space-between; gap: 1rem }
  .commentary h2 { flex: none; margin: 0 }
  .commentary p { height: auto }
}

@media (max-width: 46rem) and (orientation: portrait) {
  .dashboard { grid-template: "commentary commentary" 4.6rem "red blue" 8.6rem / 1fr 1fr; font-size: 0.95rem }
  .cab { flex-direction: column-reverse }
  .cab .patch { flex-basis: 5rem; font-size: 1.2rem }
  .patch small { font-size: 0.95rem }
}
