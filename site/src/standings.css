.standings { display: flex; flex-direction: column; gap: .7em }
h2 { margin: 0; font-size: 1.2em }
ul { display: grid; flex: auto; grid-template-columns: repeat(auto-fill, minmax(10.5em, 1fr)); gap: .45em; margin: 0 0 .6em; padding: 0; list-style: none }
li { display: flex; align-items: center; gap: .5em; min-height: 3.3em; padding: .35em .55em; border: 1px solid var(--border); border-radius: var(--radius); background: var(--card) }
li div { display: grid; line-height: 1.2; overflow-wrap: anywhere }
strong { font-size: .9em; font-weight: 600 }
small { font-size: .78em; color: var(--muted-foreground) }
.gone li:not(.unsettled) { color: var(--muted-foreground); background: none; border-style: dashed }
.gone .face { filter: grayscale(1) }
.unsettled { border-color: #d9a52f; background: light-dark(#fff5dc, #332a14) }
.writing { border-color: var(--primary); box-shadow: 0 0 0 2px var(--primary) }
