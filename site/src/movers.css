.parts { --column-width: 20rem; align-items: start }
.part { border-top: 4px solid var(--tone) }
.part h2 { display: flex; align-items: center }
.part h2 :global(.change) { margin-inline-start: auto; font-size: 1.4rem }
.part .alert { font-size: .87rem }

.steady { padding-block: .4rem }

.mover { display: grid; grid-template-columns: minmax(0, 1fr) auto 1.6rem; gap: .3rem .6rem }
.mover :global(.change) { text-align: end }
.mover > :is(.badge, .comment) { grid-column: 1 / -1; justify-self: start }
.mover > .comment { font-size: .87rem; font-style: italic }
