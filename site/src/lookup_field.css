.option { display: flex; flex: 1; align-items: center; gap: 0.6rem }
.kanji { font-size: 1.6rem; line-height: 1.1 }
small { margin-left: auto; color: var(--muted-foreground) }
