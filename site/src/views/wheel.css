svg { display: block; width: 100%; max-width: 13.5rem; margin: -0.9rem auto -0.5rem }

svg.spokes { max-width: 21rem; margin-block: -0.5rem }

.spokes .rim { stroke: var(--parchment) }

.spokes .name { font-size: 13px }

g { cursor: pointer }

g:hover .rim { filter: brightness(1.07) }

.rim { fill: var(--month-color) }

.face { fill: #fffcf4; stroke: var(--rule-line) }

.hand { fill: var(--ink); transition: rotate 0.5s }

text { fill: var(--ink); text-anchor: middle }

.name { font: 700 12px var(--font-heading) }

.caption { fill: var(--faded-ink); font-size: 13px }

.number { font: 700 27px var(--font-heading) }

.number.long { font-size: 12px }
