.verdicts { display: grid; grid-template-columns: 1fr 1fr; gap: 1rem }
.verdicts button { height: 4.5rem; border: 0; font-size: 1.4rem; font-weight: 700; color: #fff }
.verdicts :global(svg) { width: 1.5rem; height: 1.5rem; color: inherit }
.right { background: #22753f }
.wrong { background: #b8352b }
