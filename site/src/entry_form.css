h2 { margin: 0 }
.fields { display: grid; grid-auto-columns: minmax(0, 1fr); grid-auto-flow: column; gap: 0.6rem }
.fields:empty { display: none }
.delete { margin-right: auto; color: var(--primary-text) }
input[lang], :is(label, .partners-field) :global([role="combobox"]) { font-size: 1.15rem }
.partners-field { display: grid; gap: 0.375rem }
.kanji { font-size: 1.3rem; line-height: 1.2 }
.alert { display: grid; gap: 0.4rem; overflow-wrap: anywhere; scroll-margin: 1rem }
.alert > * { margin: 0 }
