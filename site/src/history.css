.trail { stroke: var(--input); stroke-width: 2 }
circle { fill: var(--tone); stroke: var(--card); stroke-width: 3 }
.point { fill: var(--on-tone, var(--card)); font-weight: 700 }
.history > li { align-items: start }
