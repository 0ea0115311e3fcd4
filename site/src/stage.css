/* Sizes are in ems, so that the projector can enlarge it all. */
.stage {
  display: flex; flex-direction: column; align-items: center; justify-content: center; gap: .6em;
  min-height: 22em; padding: 1.25em 1em; text-align: center; overflow-wrap: anywhere;
  color: #d5e0d6; background: radial-gradient(ellipse at 30% 15%, #2f4c41, #1c3029 75%);
  border: .45em solid #a97c4f; border-radius: .75em; box-shadow: inset 0 0 1.5em #0006;
}
h2, p { margin: 0 }
h2 { font: 700 2em / 1.15 var(--font-heading); color: #fffdf5 }
p { font-size: 1em }
.eyebrow { font-size: .8em; font-weight: 600; letter-spacing: .12em; text-transform: uppercase; color: #f1d38a }
.pronunciation { font-size: 1.3em }
.pronunciation strong { font-weight: 500; color: #fffdf5 }
.variants span { font: 1.6em / 1 var(--font-hanzi); vertical-align: middle; color: #fffdf5 }
.verdict { display: flex; align-items: center; gap: .35em; padding: .3em 1em; border-radius: 2em; font-weight: 700; color: #fff; background: #c23b30 }
.verdict.right { color: #12301f; background: #a5e3b5 }
.announcement { padding: .4em .9em; border-radius: .4em; font-weight: 600; color: #3a2b05; background: #f1d38a }
.trophy { width: 5em; height: 5em; color: #f1d38a; stroke-width: 1.25 }

/* A large group leaves less room for its word. */
.shared-word { display: flex; flex-flow: row wrap; align-items: center; justify-content: center; gap: .3em 1em }
.shared-word.many :global(.squares) { font-size: 4.5em }
.shared-word.many :global(.squares.long) { font-size: 3em }
.writers { display: flex; flex-wrap: wrap; justify-content: center; gap: .3em; margin: 0; padding: 0; list-style: none; font-size: 1.2em }
.writers.many { font-size: 1em }
.writers li { margin: 0; padding: .2em .55em; border-radius: .4em; font-weight: 600; line-height: 1.2; text-align: start }
.writers li:not(.verdict) { color: #fffdf5; background: #ffffff1f }
.writers small { font-size: .75em; font-weight: 400; color: inherit }
.sign { flex: none; width: 1em; height: 1em; stroke-width: 3 }
.champions:not(.many) { font: 1.6em var(--font-heading) }
