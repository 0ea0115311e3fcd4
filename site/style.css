@import "stet/look";

/* The colors are those of a copybook: warm paper, black ink, and the red of a seal. */
@palette { color: #b8352b; gray: warm }

:root {
  --radius: 10px;
  --font-size: 16px;
  --font-heading: "Iowan Old Style", Palatino, Georgia, "Liberation Serif", serif;
  --font-hanzi: "Kaiti SC", KaiTi, STKaiti, "Noto Serif CJK SC", "Noto Sans CJK SC", serif;
  --background: light-dark(#fcf9f3, #171412);
}

.brand { display: flex; align-items: center; gap: .6rem; font: 700 1.15rem var(--font-heading); color: inherit; text-decoration: none }
.seal { display: grid; place-items: center; width: 2rem; height: 2rem; border-radius: 6px; background: #b8352b; rotate: -4deg }
.seal svg { color: #fff }

/* A form with one field and its button beside it. */
.one-line { display: flex; flex-flow: row wrap; align-items: end; gap: .75rem; max-width: none }
.one-line > div { flex: 1 1 14rem }
.one-line > button { align-self: end }

/* Two columns, which stack on a phone. */
.halves { display: grid; grid-template-columns: minmax(0, 1fr); gap: 1.25rem; align-items: start }
@media (min-width: 56rem) {
  .halves { grid-template-columns: repeat(2, minmax(0, 1fr)) }
}

.my-standing { font-size: 1.05rem; font-weight: 600 }
.progress { justify-self: start; font-size: .875rem }
.progress.won { flex: initial; max-width: 100%; height: auto; white-space: normal; overflow-wrap: anywhere }

.bee-cards { display: grid; grid-template-columns: repeat(auto-fill, minmax(min(18rem, 100%), 1fr)); gap: 1rem; padding: 0; list-style: none }
.bee-cards .card { display: grid; gap: .5rem; height: 100%; color: inherit; text-decoration: none }
.bee-cards h2 { margin: 0; font: 700 1.35rem var(--font-heading) }
.bee-cards .card:hover { border-color: var(--primary) }

.others tbody tr:has(:checked) { --row-background: color-mix(in srgb, var(--primary) 10%, transparent) }

.word-row { display: flex; flex: 1; align-items: center; gap: .25rem; min-width: 0 }
.word-row > :first-child { flex: 1 }
textarea[name=pasted] { min-height: 8rem; max-height: 24rem }

/* Signing in */
.visitor { padding-top: 10vh }
.visitor > .brand { justify-content: center; font-size: 1.6rem }
.sign-in { width: 100%; max-width: 24rem; margin-inline: auto }
.signed-out { visibility: hidden }
.sign-in-again { width: 26rem; border: 0; background: none; box-shadow: none }
.sign-in-again[open] { display: grid; gap: 1rem }
.sign-in-again > .row { order: -1 }
.sign-in-again::backdrop { background: var(--background) }
fieldset[name=code] { display: contents }
