.zero, .joint { stroke: var(--input) }
.joint { stroke-dasharray: 3 3 }
.figure { font-size: 1.15rem; font-weight: 700; stroke: var(--card); stroke-width: 6; paint-order: stroke }
.axis { color: inherit; font-size: .87rem; font-weight: 550 }
