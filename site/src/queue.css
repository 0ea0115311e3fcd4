li { display: grid; grid-template-columns: minmax(0, 1fr) minmax(0, 1fr) auto; align-items: center; gap: .25rem .75rem }
.who small { white-space: normal }
.buttons { display: flex; gap: .25rem }

.group .who { grid-column: 1 / -1 }
.group .what { grid-column: 1 / 3 }
.group-names { display: flex; flex-wrap: wrap; gap: .3rem }
.group-names > span { display: flex; align-items: center; padding-inline-start: .6rem; border: 1px solid var(--border); border-radius: var(--radius); overflow-wrap: anywhere }

@media (max-width: 34rem) {
  .who { grid-column: 1 / -1 }
  .what { grid-column: 1 / 3 }
}
