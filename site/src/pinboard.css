.pinboard { outline: none }
header { display: flex; align-items: center; justify-content: space-between; gap: 0.5rem; min-height: 2rem }

.pins { display: grid; gap: 0.4rem; padding: 0; list-style: none }

.pins li {
  display: grid;
  grid-template-columns: auto minmax(0, 1fr) auto auto;
  align-items: center;
  margin: 0;
  padding: 0.2rem 0.3rem 0.4rem 0.6rem;
  border-radius: var(--radius);
  background: var(--wash);
}

.pinned { margin-right: 0.6rem; color: var(--primary-text); font-size: 2.4rem; line-height: 1; text-decoration: none }
.phrase { margin: 0; font-size: 0.9rem; overflow-wrap: anywhere }
.places, .pins label { grid-column: 1 / -1 }
.pins label { margin-top: 0.25rem; font-weight: 400 }

.places { display: grid; grid-template-columns: repeat(4, auto); gap: 1px; margin: 0.2rem 0 0 -0.3rem }
.places button { display: flex; flex-wrap: wrap; align-items: center; justify-content: start; gap: 0 0.2rem; min-height: 1.75rem; padding: 0 0.25rem; border-radius: 5px; color: var(--muted-foreground); font-size: 0.75rem }
.places button:hover { background: var(--card) }
.places button[aria-pressed="true"] { background: var(--primary); color: var(--primary-foreground) }

.count { font: 600 1.15rem var(--font-heading) }
.candidates { max-height: 17rem; padding-top: 2px; overflow-y: auto }

.next-parts {
  display: grid;
  grid-template-columns: repeat(auto-fill, minmax(2.5rem, 1fr));
  gap: 2px;
  max-height: 17rem;
  padding: 0;
  overflow-y: auto;
  list-style: none;
}

.next-parts li { margin: 0 }
.next-parts button { display: grid; justify-items: center; gap: 0; width: 100%; padding: 0.2rem 0; border-radius: 6px; background: var(--background) }
.next-parts button:hover { background: var(--wash); color: var(--primary-text) }
.next-parts .kanji { font-size: 1.6rem; line-height: 1.15 }
.next-parts small { color: var(--muted-foreground); font-size: 0.65rem; line-height: 1.1 }

.summary { display: none }
.summary .lead { padding: 0.1rem 0.5rem; border-radius: 1rem; background: var(--card); color: var(--primary-text); font-size: 0.8rem }

@media (max-width: 62rem) {
  .summary {
    position: sticky;
    bottom: 0.75rem;
    display: flex;
    flex-wrap: wrap;
    gap: 0.1rem 0.75rem;
    height: auto;
    padding-block: 0.4rem;
    margin: 0.75rem auto 0;
    border-radius: 2rem;
    box-shadow: 0 4px 16px rgb(0 0 0 / 0.3);
  }
}
