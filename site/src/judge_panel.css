.verdicts { display: grid; grid-template-columns: 1fr 1fr; gap: 1rem }
.verdicts button { height: 4.5rem; border: 0; font-size: 1.4rem; font-weight: 700; color: #fff }
.verdicts :global(svg) { width: 1.5rem; height: 1.5rem; color: inherit }
.right { background: #22753f }
.wrong { background: #b8352b }

/* The answer stays in sight below the top bar, while the judge goes down a long group. */
.pinned { position: sticky; top: 3.25rem; z-index: 1; font-size: .8rem }
.pinned :global(.stage) { flex-flow: row wrap; min-height: 0; padding: .6em; column-gap: 1.2em }
.pinned :global(.stage :is(h2, .eyebrow)) { display: none }

.sheet li { gap: .5rem; padding-block: .3rem }
.sheet strong { flex: 1; min-width: 0; overflow-wrap: anywhere }
.sheet button { flex: none; height: 3rem }
.sheet button[aria-pressed=true] { color: #fff }
.sheet button :global(svg) { color: inherit }
.tally { margin: 0; text-align: center }
.hand-in { height: 3.5rem; font-size: 1.15rem }
.corrections { display: grid; gap: .5rem }
.corrections button { justify-content: start; height: auto; min-height: 3rem; text-align: start; white-space: normal }
