rect { opacity: .4 }
rect:hover { opacity: .6 }
line.zero { stroke: var(--input) }
line.total { stroke: var(--tone); stroke-width: 2 }
circle { fill: var(--tone) }
figure text { fill: var(--card); font-size: .75rem; font-weight: 700 }
.axis small { display: block; font-style: italic }
