svg { width: 100%; max-width: 28rem; margin-inline: auto }
figcaption { justify-content: center; margin-top: .6rem; --gap: .2rem .9rem }
path { fill: var(--tone); opacity: .6 }
path:is(:hover, :focus-visible) { opacity: .9 }
path:focus-visible { outline: none; stroke: var(--foreground); stroke-width: 2 }
.steady { opacity: .18 }
.steady, .absent { --tone: var(--input) }
figure text { font-size: 14px }
.heading { font-weight: 600 }
.earlier .lane { text-anchor: end }
.later .lane { text-anchor: start }
