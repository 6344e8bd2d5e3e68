@import "stet/look";

/* Ink on paper, with the vermilion of a teacher's brush for whatever has been pinned. */
@palette { color: #c03a22; gray: warm }

:root {
  --background: light-dark(#f7f2e8, #1b1815);
  --card: light-dark(#fffdf8, #26221e);
  --secondary: light-dark(#efe7d7, #322c26);
  --rule: light-dark(#e3d9c6, #3d362f);
  --wash: light-dark(#fbe9e1, #40261f);
  --radius: 8px;
  --font-sans: "Spare Strokes", -apple-system, "Segoe UI", Roboto, "Liberation Sans", sans-serif;
  --font-heading: "Spare Strokes", "Iowan Old Style", "Palatino Linotype", Georgia, "Liberation Serif", serif;
  --font-japanese: "Spare Strokes", "Hiragino Mincho ProN", "Yu Mincho", "Noto Serif CJK JP", "Noto Serif JP", serif;
}

[lang="ja"] { font-family: var(--font-japanese); font-weight: 400; font-synthesis: none }

h1, h2 { font-family: var(--font-heading); letter-spacing: 0 }

.panel {
  display: flex;
  flex-direction: column;
  gap: 0.75rem;
  min-width: 0;
  padding: 1.1rem 1.25rem 1.25rem;
  border: 1px solid var(--rule);
  border-radius: 14px;
  background: var(--card);
}

.panel > * { margin: 0 }
.panel h2 { display: flex; align-items: center; gap: 0.5rem; margin: 0; font-size: 1.25rem }
.panel h2 svg { color: var(--primary-text) }
.panel hgroup p { margin: 0.1rem 0 0 }

.panel h3 {
  display: flex;
  align-items: center;
  gap: 0.4rem;
  margin: 0.35rem 0 0;
  color: var(--muted-foreground);
  font-size: 0.85rem;
  font-weight: 600;
}

.hint, .panel hgroup p { color: var(--muted-foreground); font-size: 0.85rem; line-height: 1.45 }

.tiles {
  display: grid;
  grid-template-columns: repeat(auto-fill, minmax(3.9rem, 1fr));
  gap: 0.4rem;
  margin: 0;
  padding: 0;
  list-style: none;
}

.tiles > li { min-width: 0; margin: 0 }

@media (prefers-reduced-motion: reduce) {
  * { animation: none !important; transition: none !important }
}
