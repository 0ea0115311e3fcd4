li { display: grid; grid-template-columns: minmax(0, 1fr) minmax(0, 1fr) auto; align-items: center; gap: .25rem .75rem }
.who small { white-space: normal }
.buttons { display: flex; gap: .25rem }

@media (max-width: 34rem) {
  .who { grid-column: 1 / -1 }
  .what { grid-column: 1 / 3 }
}
