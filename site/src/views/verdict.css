.verdict { display: grid; gap: 0.4rem; outline: none }

.score { display: flex; align-items: center; gap: 0.6rem; --bell-size: 1.7rem }

.onward { display: flex; flex-wrap: wrap; gap: 0.5rem; margin-top: 0.3rem }

.bells { display: inline-flex; color: #a99f8a; font-size: var(--bell-size, 0.8rem); line-height: 1 }

.bells :global(svg) { width: 1em; height: 1em }

.earned { color: #b9860b }

.earned :global(svg) { fill: #f5c531 }

.score .earned { transform-origin: top; animation: ring 0.25s ease-in-out 6 alternate }

@keyframes ring { from { rotate: -14deg } to { rotate: 14deg } }

ul { margin: 0; padding-left: 1.1rem }
