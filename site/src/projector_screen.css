.projector { display: grid; gap: 1.5vw 2vw; min-height: 100dvh; padding: 2vw }
header { display: flex; align-items: center; justify-content: space-between; gap: 1rem }
.front { display: grid }

@media (min-width: 48rem) {
  .projector { grid-template: auto minmax(0, 1fr) / repeat(2, minmax(0, 1fr)); height: 100dvh }
  header { grid-column: 1 / -1 }
  h1 { font-size: 2.8vw }
  header :global(.progress) { height: auto; padding: .3em .8em; font-size: 1.7vw; line-height: 1.3 }
  .front { grid-template-rows: minmax(min-content, 1fr); font-size: calc(var(--fit, 1) * min(1.9vw, 3.3vh)); overflow-y: auto }
  .names { font-size: calc(var(--fit, 1) * min(2vw, 3.5vh)); overflow-y: auto; padding: 2px }
  .names :global(li) { min-height: 2.5em; margin: 0; padding-block: .15em }
  .names :global(.face) { font-size: .8em }
  .crowded { grid-template-columns: minmax(0, 2fr) minmax(0, 3fr) }
  .crowded .names :global(.standings) { min-height: 100% }
}
