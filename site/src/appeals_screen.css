.case > * { margin-block: 0 }
blockquote { margin-inline: 0; padding-inline-start: .9rem; border-inline-start: 3px solid var(--border); color: inherit; overflow-wrap: anywhere }
[lang] { font: 1.75rem / 1 var(--font-hanzi); vertical-align: middle; color: var(--foreground) }
.owed li { display: grid; grid-template-columns: 6rem 1fr; align-items: center }
