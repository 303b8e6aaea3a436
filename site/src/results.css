.results {
  display: grid;
  grid-auto-rows: max-content;
  align-content: safe center;
  gap: 1rem;
  max-height: 46dvh;
  padding: 1rem 1.4rem;
  overflow-y: auto;
  text-align: center;
}

h2 { margin: 0; color: var(--gold); font: italic 1.9rem/1.15 var(--font-heading); outline: none }
p { margin: 0; font-size: 0.9rem }

.results :global(:is(div, table, thead, tr, th, td)) { background: none; box-shadow: none }

.results :global(:is(th, td)) {
  height: auto;
  padding: 0.35rem;
  border-bottom: 1px dashed rgb(243 234 215 / 0.35);
  font-variant-numeric: lining-nums;
  white-space: normal;
}

.results :global(th) { color: var(--gold); font-style: italic }

.choices { display: flex; flex-wrap: wrap; gap: 0.5rem }
.choices :global(.patch) { flex: 1 1 8rem }
.choices .patch:disabled { opacity: 0.45 }

@media (orientation: landscape) {
  .results { max-height: none; box-shadow: none }
}

@media (orientation: portrait), (max-height: 34rem) {
  h2, .choices { order: -1 }
}
