.masthead, main { max-width: 84rem; margin: 0 auto; padding: 0 clamp(0.75rem, 2.5vw, 2rem) }
main { padding-bottom: 3rem }

.masthead { display: flex; flex-wrap: wrap; align-items: center; gap: 0.6rem 1.5rem; padding-block: 0.9rem }

.title {
  display: flex;
  align-items: center;
  gap: 0.65rem;
  color: inherit;
  font: 600 1.35rem / 1.1 var(--font-heading);
  text-decoration: none;
}

.seal {
  padding: 0.3rem;
  border-radius: 6px;
  background: var(--primary);
  color: var(--primary-foreground);
  font-size: 1.6rem;
  line-height: 1;
  rotate: -4deg;
}

nav { display: flex; gap: 0.25rem }
nav a { display: flex; align-items: center; gap: 0.35rem; padding: 0.4rem 0.6rem; border-bottom: 2px solid transparent; color: var(--muted-foreground); text-decoration: none; white-space: nowrap }
nav a:hover, nav a[aria-current] { color: var(--foreground) }
nav a[aria-current] { border-color: var(--primary) }

search { display: grid; flex: 1 1 16rem; max-width: 24rem; margin-left: auto }
search :global(input) { width: 100%; background: var(--card) }

.workbench { display: grid; grid-template-columns: minmax(0, 1fr) 24rem; align-items: start; gap: 1rem }
aside { display: grid; grid-template-columns: minmax(0, 1fr); gap: 1rem }

@media (max-width: 62rem) {
  .workbench { grid-template-columns: minmax(0, 1fr) }
  aside { display: contents }
  aside > :global(.practice) { order: -1 }
}
