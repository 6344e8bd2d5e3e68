.explorer {
  display: grid;
  grid-template-columns: repeat(2, minmax(0, 1fr));
  align-content: start;
  align-items: start;
  gap: 1rem;
}

.trail, .stage, .partners, .missing { grid-column: 1 / -1 }

.trail { display: flex; flex-wrap: wrap; align-items: center; gap: 0.15rem; margin-bottom: -0.4rem }
.trail .hint { margin-right: 0.4rem }
.trail button { margin-left: auto; color: var(--muted-foreground) }
.trail a { padding: 0 0.3rem; border-radius: 6px; color: inherit; font-size: 1.3rem; text-decoration: none }
.trail a:hover, .trail a[aria-current] { background: var(--wash); color: var(--primary-text) }

.stage { display: grid; grid-template-columns: 13rem minmax(0, 1fr); gap: 2rem; padding-top: 1.25rem }

.portrait { display: flex; flex-direction: column; gap: 0.15rem; text-align: center }
.portrait > * { margin: 0 }

/* A square of practice paper, with its faint center lines. */
.square {
  display: grid;
  place-items: center;
  width: 13rem;
  height: 13rem;
  margin: 0 auto 0.5rem;
  border: 2px solid var(--primary);
  border-radius: 4px;
  background:
    repeating-linear-gradient(to right, var(--rule) 0 5px, transparent 5px 10px) center / 100% 1px no-repeat,
    repeating-linear-gradient(to bottom, var(--rule) 0 5px, transparent 5px 10px) center / 1px 100% no-repeat;
  font-size: 10.5rem;
  line-height: 1;
}

.meaning { font: 600 1.5rem / 1.2 var(--font-heading); overflow-wrap: anywhere }
.readings { color: var(--muted-foreground); overflow-wrap: anywhere }
.variants { display: flex; flex-wrap: wrap; align-items: center; justify-content: center; gap: 0.4rem }
.variants a { font-size: 1.5rem; text-decoration: none }

.portrait .actions { display: grid; gap: 0.4rem; margin-top: 0.6rem }

.step-in { container-type: inline-size; display: flex; flex-direction: column; gap: 0.75rem }
.step-in > * { margin: 0 }

.leaf { margin: auto 0; padding: 1rem 0; color: var(--muted-foreground); text-align: center }

.note {
  padding: 0.45rem 0.75rem;
  border-left: 3px solid var(--primary);
  background: var(--background);
  font-size: 0.9rem;
  overflow-wrap: anywhere;
}

/* The parts branch to the right, as a family tree does on its side. */
.branches { --reach: 1.4rem; display: flex; flex: 1; align-items: center; padding-right: 0.5rem; overflow-x: auto }
.branches ul { position: relative; margin: 0; padding: 0 0 0 var(--reach); list-style: none }
.branches li { position: relative; display: flex; align-items: center; margin: 0; padding: 0 0 0 var(--reach) }
.branches ul::before, .branches li::before, .branches li::after { content: ""; position: absolute; left: 0; background: var(--input) }
.branches ul::before, .branches li::before { top: 50%; width: var(--reach); height: 1px }
.branches li::after { top: 0; bottom: 0; width: 1px }
.branches li:first-child::after { top: 50% }
.branches li:last-child::after { bottom: 50% }

/* A shallow tree has room to be larger. */
.branches:not(:has(li li)) > ul { zoom: 1.35 }

.piece { position: relative; flex: none; width: 4.6rem; margin: 0.7rem 0; animation: unfold 0.3s ease-out backwards }
.branches li li .piece { animation-delay: 0.1s }
.branches li li li .piece { animation-delay: 0.2s }

.slot {
  position: absolute;
  bottom: 100%;
  display: flex;
  align-items: center;
  gap: 0.2rem;
  color: var(--muted-foreground);
  font-size: 0.7rem;
  line-height: 1rem;
  white-space: nowrap;
}

.slot :global(svg) { width: 0.75rem; height: 0.75rem }
.branches > ul { margin-top: 0.4rem }

.piece > button {
  position: absolute;
  top: 0.3rem;
  left: -0.8rem;
  display: grid;
  place-items: center;
  width: 1.5rem;
  height: 1.5rem;
  border: 1px solid var(--rule);
  border-radius: 50%;
  background: var(--card);
  color: var(--primary-text);
}

.piece > button:hover { background: var(--primary); color: var(--primary-foreground) }
.piece > button svg { width: 0.85rem; height: 0.85rem }
.matched :global(.tile) { border-color: var(--primary); background: var(--wash) }

@keyframes unfold { from { opacity: 0; translate: -1rem 0 } }

@media (max-width: 44rem) {
  .explorer, .stage { grid-template-columns: minmax(0, 1fr) }
  .stage { gap: 1.25rem }
  .portrait { display: grid; grid-template-columns: auto minmax(0, 1fr); gap: 0.15rem 1rem; text-align: start }
  .portrait h1 { grid-row: span 4 }
  .portrait .actions { grid-column: 2 }
  .square { width: 8.5rem; height: 8.5rem; margin: 0; font-size: 6.8rem }
  .variants { justify-content: start }
  .branches { --reach: 0.85rem }
}

/* Where four levels won't fit side by side, each piece's parts hang below it, as in an outline. */
@container (max-width: 31rem) {
  .branches:has(li li li li) { --reach: 1.2rem; --elbow: 3.2rem }
  .branches:has(li li li li) li { flex-direction: column; align-items: start }
  .branches:has(li li li li) ul::before { content: none }
  .branches:has(li li li li) li::before { top: var(--elbow) }
  .branches:has(li li li li) li:first-child::after { top: -0.7rem }
  .branches:has(li li li li) li:last-child::after { bottom: calc(100% - var(--elbow)) }
}
