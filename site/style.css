@import "stet/look";

@palette { color: #4b46c8; gray: cool }

:root {
  --radius: 10px;
  --font-size: 15px;
}

html, body { background: var(--sidebar) }
.shell > header { background: var(--card) }
/* In a small window the bar is still on top, and only has room for the links' words. */
@media (48rem <= width < 66rem) {
  .shell > header:has(nav) .brand { font-size: 0; gap: 0 }
  .shell > header .brand svg { font-size: 1rem }
  .shell > header nav svg { display: none }
}
main.flow { max-width: 76rem }
main.for-client { max-width: 50rem }
main.flow > * + * { margin-top: 1.25rem }
.columns { --gap: 1.25rem }
.stats.card > div { padding-top: 0; border: 0 }

.chart-and-aside { display: grid; grid-template-columns: minmax(0, 1fr); gap: 1.25rem }
@media (min-width: 64rem) {
  .chart-and-aside { grid-template-columns: repeat(3, minmax(0, 1fr)) }
  .chart-and-aside > :first-child { grid-column: span 2 }
}

/* A class that names a group or a part gives its color to whatever is drawn with --tone. */
.fan { --tone: light-dark(#0b7d62, #4cc9a4) }
.neutral { --tone: #e6b547; --on-tone: #3a2a00; --tone-text: light-dark(#805800, #e6b547) }
.critic { --tone: light-dark(#c53c3c, #f58a84) }
.went_silent { --tone: light-dark(#b4568f, #e592c4) }
.changed_minds { --tone: light-dark(#5a54d6, #9d99f7) }
.new_voices { --tone: light-dark(#1585b8, #5cc0ec) }
.total { --tone: light-dark(#3b4157, #aab1c9) }

/* Clients aren't shown how their answers are sorted. */
.for-client :is(.fan, .neutral, .critic) {
  --tone: var(--primary-text); --on-tone: initial; --tone-text: initial;
}

.rating {
  display: inline-grid; flex: none; place-items: center; width: 1.75rem; height: 1.75rem;
  border-radius: 7px; background: color-mix(in srgb, var(--tone) 16%, var(--card));
  color: color-mix(in srgb, var(--tone-text, var(--tone)) 85%, var(--foreground));
  font-size: .85rem; font-weight: 700;
}
.chips { display: inline-flex; align-items: center; gap: .25rem; color: var(--muted-foreground) }
.rating.unanswered { border: 1px dashed var(--input); background: none; color: var(--muted-foreground) }

.client { display: grid; justify-items: start; min-width: 0; white-space: normal; overflow-wrap: anywhere }
.client small, [role=option] { white-space: normal; overflow-wrap: anywhere }
.client a { color: inherit; font-weight: 550; text-decoration: none }
.client a:hover { text-decoration: underline }

.confirm { overflow-wrap: anywhere }
.status { white-space: normal }
.headline { font-size: 1.4rem }
.change { font-variant-numeric: tabular-nums }

.group-bar { display: flex; gap: 2px; min-width: 10rem; overflow: hidden; border-radius: 6px }
.group-bar > span {
  flex-basis: 0; min-width: fit-content; background: var(--tone); color: var(--on-tone, var(--card));
  font-size: .78rem; font-weight: 600; line-height: 1.7; text-align: center;
}

.comment, blockquote { color: var(--muted-foreground); white-space: pre-line; overflow-wrap: anywhere }

figure { margin: 0 }
figure > svg { display: block; overflow: visible }
figure text { fill: currentColor; font-size: .8rem; text-anchor: middle; dominant-baseline: central }
figure .tick { fill: var(--muted-foreground) }
figure line { stroke: var(--border) }
figure rect { fill: var(--tone) }
.key::before {
  content: ""; display: inline-block; width: .65em; height: .65em; margin-inline-end: .45em;
  border-radius: 3px; background: var(--tone);
}
.axis {
  display: grid; grid-auto-flow: column; grid-auto-columns: minmax(0, 1fr);
  color: var(--muted-foreground); font-size: .8rem; text-align: center; overflow-wrap: anywhere;
}
.axis > * { padding-inline: 2px }

.doorway { width: min(25rem, 100% - 2rem); margin: 14vh auto 2rem; --gap: 1.25rem }
.doorway .brand {
  display: flex; align-items: center; gap: .5rem;
  color: var(--primary-text); font-size: 1.2rem; font-weight: 650; text-decoration: none;
}
.short-form { max-width: 28rem }

.signed-out { visibility: hidden }
.sign-in-again { width: 26rem; border: 0; background: none; box-shadow: none }
.sign-in-again[open] { display: grid; gap: 1rem }
.sign-in-again > .row { order: -1 }
.sign-in-again::backdrop { background: var(--background) }
