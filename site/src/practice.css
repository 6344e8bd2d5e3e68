/* A comic's panel, with focus lines that rush toward the speech bubble. */
.practice {
  display: grid;
  grid-template-columns: 8rem minmax(0, 1fr);
  min-height: 9.5rem;
  overflow: hidden;
  border: 2px solid var(--foreground);
  border-radius: 4px;
  background: var(--card);
}

.bubble {
  position: relative;
  isolation: isolate;
  display: grid;
  place-content: center;
  margin: 0;
  border-right: 2px solid var(--foreground);
  background: repeating-conic-gradient(var(--muted-foreground) 0 0.8deg, transparent 1.4deg 5deg);
  font-size: 3rem;
  line-height: 1.08;
}

.bubble::before {
  content: "";
  position: absolute;
  inset: 0.45rem 1rem;
  z-index: -1;
  border: 2px solid var(--foreground);
  border-radius: 50% 50% 50% 12% / 46% 46% 46% 10%;
  background: var(--card);
}

.unknown { color: var(--primary-text) }

.caption { display: grid; align-content: space-between; gap: 0.5rem; padding: 0.8rem 0.6rem 0.8rem 0.9rem }
h2 { margin: 0; font-size: 1.15rem }
.caption p { margin: 0.25rem 0 0; color: var(--muted-foreground); font-size: 0.9rem }
.row { --gap: 0.35rem }

.reopen { justify-self: end; color: var(--muted-foreground) }
