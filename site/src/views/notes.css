header { display: flex; flex-wrap: wrap; align-items: baseline; justify-content: space-between; gap: 0 1rem }

.tally:not(.success), small { color: var(--faded-ink) }

.steps { display: grid; gap: 0.3rem; margin: 0; padding-left: 1.4rem }

.steps li::marker { color: #9c2b20; font: 700 1.1rem var(--font-heading) }

.newest { margin-block: -0.4rem }

.newest::before {
  content: "";
  display: inline-block;
  width: 0.7rem;
  height: 0.7rem;
  margin-right: 0.4rem;
  border-radius: 50%;
  background: #f5c531;
}

.answers { margin-inline: -0.5rem; --row-background: var(--parchment) }

.answers :global(:is(td, th)) { height: auto; padding: 0.3rem 0.5rem }

.answers :global(td:nth-child(2)) { width: 100%; min-width: 0 }

.answers :global(tr:has(.latest)) { --row-background: #fbe6a8 }

.day { font-variant-numeric: tabular-nums }

.theirs { font: 700 1rem var(--font-heading) }

.drift { font-weight: 600 }

small, .theirs { display: block; text-wrap: balance; overflow-wrap: anywhere }

/* Only a number in the billions has to wrap, so that it can't crowd out the dates. */
.day, .drift, .pace { display: block; width: max-content; margin-left: auto; white-space: normal; overflow-wrap: anywhere }

.day { max-width: 11.5ch }

.drift, .pace { max-width: 8.6rem }

/* On a phone the sheet is below the notebook, which mustn't push it out of reach. */
@media (max-width: 759px) {
  .answers { max-height: 20.5rem; border: 1px solid var(--rule-line); border-radius: var(--radius) }

  .answers :global(th:nth-child(2)), .answers :global(th:nth-child(2) *) { white-space: normal }

  .theirs { font-size: 0.92rem }

  .day { max-width: 8ch }

  .drift, .pace { max-width: 5.6rem }
}
