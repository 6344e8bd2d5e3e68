label { position: relative; cursor: pointer }
label:has(:focus-visible) { outline: 2px solid var(--ring) }
