svg { display: block; width: 100% }

text { fill: var(--faded-ink); font-size: 11px }

.across { text-anchor: middle }
.up { text-anchor: end }
.region { font: italic 13px var(--font-heading) }

.short { fill: #f3e2c4 }
.over { fill: #e6e6dc }
.grid { stroke: #2c241817 }
.zero { stroke: #2f7d4f; stroke-width: 2 }

.trail { fill: none; stroke: #b23a2e66; stroke-width: 1.5; stroke-dasharray: 3 3 }

.dot { transition: translate 0.35s ease-out }

.mark { fill: #b23a2e; stroke: var(--parchment); stroke-width: 1.5 }
.agrees .mark { fill: #2f7d4f }
.missing .mark { fill: var(--parchment); stroke: #b23a2e; stroke-width: 2 }

.halo { fill: #f5c531; opacity: 0.7 }
