header { display: flex; flex-wrap: wrap; align-items: baseline; justify-content: space-between; gap: 0 1rem }

.tally:not(.success), .nothing, small { color: var(--faded-ink) }

.nothing { padding: 0.5rem 2rem 1rem; text-align: center; text-wrap: balance }

.answers { --row-background: var(--parchment) }

.answers :global(:is(td, th)) { padding: 0.35rem 0.5rem }

.answers :global(tr:has(.latest)) { --row-background: #fbe6a8 }

.day { font-variant-numeric: tabular-nums }

.theirs { font: 700 1rem var(--font-heading) }

.drift { font-weight: 600 }

small { display: block }
