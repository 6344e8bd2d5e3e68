header { display: flex; flex-wrap: wrap; align-items: center; justify-content: space-between; gap: 0.75rem; margin: 0.5rem 0 1rem }
h1, p { margin: 0 }
.kanji { color: inherit; font-size: 1.9rem; line-height: 1.1; text-decoration: none }
.kanji:hover { color: var(--primary-text) }
.shapes { font-size: 1.35rem }
