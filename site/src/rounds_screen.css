.mark {
  position: relative; display: inline-flex; align-items: center; gap: .4rem; padding: .2rem .6rem .2rem .4rem; border-radius: 6px;
  color: light-dark(#8f2219, #ffb4ab); background: light-dark(#fbe7e3, #41201c);
}
.mark.right { color: light-dark(#17562d, #a5e3b5); background: light-dark(#e3f3e6, #1a3323) }
.mark > div { display: grid; line-height: 1.25 }
.sign { flex: none; color: inherit }
[lang] { font: 1.35rem var(--font-hanzi) }
small { color: inherit; font-size: .75rem }
.standing { color: var(--muted-foreground) }
