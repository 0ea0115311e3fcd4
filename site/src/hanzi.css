.word-line { display: inline-flex; align-items: center; gap: .75rem; min-width: 0 }
.hanzi { font: 1.75rem / 1.2 var(--font-hanzi); flex: none; min-width: 2em; max-width: 4em }
.gloss { display: grid; line-height: 1.25; overflow-wrap: anywhere }
.gloss small { color: var(--muted-foreground) }
