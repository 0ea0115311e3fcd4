.next { width: 100%; height: auto; min-height: 3.5rem; font-size: 1.15rem; white-space: normal }
.waiting { min-height: 3.5rem }
.waiting p { flex: 1 1 12rem }
.tick { width: 1.5rem; height: 1.5rem; color: var(--muted-foreground) }
.done .tick { color: light-dark(#22753f, #7fd398) }
.group-size :global(div:has(> label)) { flex: 0 1 10rem }
