.tile {
  position: relative;
  display: grid;
  justify-items: center;
  align-content: start;
  height: 100%;
  padding: 0.4rem 0.2rem 0.3rem;
  border: 1px solid var(--rule);
  border-radius: var(--radius);
  background: var(--card);
  color: var(--foreground);
  text-decoration: none;
  transition: border-color 0.12s, background 0.12s, translate 0.12s;
}

.tile:hover { border-color: var(--primary); background: var(--wash); translate: 0 -2px }
.tile .kanji { font-size: 2.1rem; line-height: 1.2 }

.tile small {
  max-width: 100%;
  color: var(--muted-foreground);
  font-size: 0.7rem;
  line-height: 1.15;
  text-align: center;
  overflow-wrap: anywhere;
}

.mark {
  position: absolute;
  top: -0.35rem;
  right: -0.25rem;
  padding: 0 0.3rem;
  border-radius: 1rem;
  background: var(--primary);
  color: var(--primary-foreground);
  font-size: 0.7rem;
  line-height: 1.15rem;
}

.mark :global(svg) { display: block; width: 0.65rem; height: 1.15rem; stroke-width: 4 }

.place { flex: none; width: 1rem; height: 1rem }
.caution { font-style: italic }
