/* Dashed and shaded, so that these aren't taken for more candidates. */
.near-misses {
  display: grid;
  grid-template-columns: minmax(0, 1fr);
  gap: 0.4rem;
  margin-inline: -0.5rem;
  padding: 0.5rem;
  border: 1px dashed var(--muted-foreground);
  border-radius: var(--radius);
  background: var(--background);
}

.near-misses > :global(*) { margin: 0 }
.near-misses h3 { margin: 0; color: var(--foreground); font: 600 1.05rem var(--font-heading) }
.near-misses .tiles { grid-template-columns: repeat(5, minmax(0, 4.6rem)); gap: 0.25rem }
.near-misses :global(.tile) { border-style: dashed }

.near-misses .suggestion { display: flex; align-items: center; gap: 0.6rem; margin-top: 0.4rem }
button { height: auto; min-height: 2.4rem; border: 1px solid var(--input) }
.shape { font-size: 1.6rem; line-height: 1; vertical-align: -0.2em }
.gain { color: var(--muted-foreground); font-size: 0.85rem; white-space: nowrap }
