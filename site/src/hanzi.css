.word-line { display: inline-flex; align-items: center; gap: .75rem; min-width: 0 }
.hanzi { font: 1.75rem / 1.2 var(--font-hanzi); flex: none; min-width: 2em; max-width: 4em }
.gloss { display: grid; line-height: 1.25; overflow-wrap: anywhere }
.gloss small { color: var(--muted-foreground) }

.squares { display: flex; flex-wrap: wrap; justify-content: center; gap: .08em; font: 5.5em / 1 var(--font-hanzi) }
.squares.long { font-size: 4em }
.square {
  --dashes: #ffffff38 0 5px, transparent 5px 10px;
  display: grid; place-items: center; width: 1.3em; height: 1.3em; color: #fffdf5; border: 2px solid #ffffff70;
  background:
    repeating-linear-gradient(to right, var(--dashes)) center / 100% 1px no-repeat,
    repeating-linear-gradient(to bottom, var(--dashes)) center / 1px 100% no-repeat;
}
