.wolf { --pale: #efedf0; --outline: #2a2c40; stroke-linejoin: round; stroke-linecap: round }

.fur { fill: var(--fur) }
.pale { fill: var(--pale) }
.dark { fill: var(--outline) }
.inner-ear { fill: #d59aa4 }
.mouth { fill: #5c1f2c }
.tongue { fill: #e56b80 }
.eye { fill: #ffdf6b }
.napkin, .tooth { fill: #fff }
.line { fill: none }

.fur, .napkin, .eye, .tongue, .line, .outlined { stroke: var(--outline); stroke-width: 2 }
.tooth { stroke: var(--outline); stroke-width: 1 }
.brow { stroke-width: 3.5 }

/* A dotted line with round ends makes a row of beads. */
.pearls { fill: none; stroke: #c9a7d8; stroke-width: 8; stroke-dasharray: 0 9 }
.frill { fill: none; stroke: #fff; stroke-width: 13; stroke-dasharray: 0 10 }

.cub .head { scale: 0.86; translate: 0 10px }
.grandmother .ear.front { translate: -8px -6px }

.foiled .head { rotate: 9deg }
.foiled .ear.front { rotate: -24deg; transform-origin: -24px -36px }
.foiled .pupils { translate: -2px 4px }

.eyes { transform-origin: 0 -17px; animation: blink 5s infinite }

.jaw { transform-origin: 8px 22px; animation: talk 0.16s ease-in-out 6 alternate }

@keyframes blink { 0%, 95%, 100% { scale: 1 } 97.5% { scale: 1 0.1 } }

@keyframes talk { to { rotate: -8deg } }
