.zero, .joint { stroke: var(--input) }
.joint { stroke-dasharray: 3 3 }
.figure { font-size: 1.15rem; font-weight: 700; stroke: var(--card); stroke-width: 6; paint-order: stroke }
.axis { color: inherit; font-size: .87rem; font-weight: 550 }
/* A round's name may break anywhere, but a part's column widens if it can't fit a whole word. */
.axis { grid-template-columns: minmax(0, 1fr) repeat(3, 1fr) minmax(0, 1fr) }
.word { white-space: nowrap }
@media (width < 26rem) { .axis { font-size: .75rem } }
