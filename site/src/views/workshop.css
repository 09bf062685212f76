/* It hangs from the top, so that the fields stay still as it grows. */
.workshop { width: min(72rem, 100% - 2rem); max-width: none; max-height: calc(100dvh - 3rem); margin-top: 1.5rem; padding: 0; scroll-padding-block: 4rem 0.5rem }

.parchment { box-shadow: none }

header { position: sticky; top: 0; z-index: 1; display: flex; align-items: center; justify-content: space-between; margin: -0.5rem 0; padding-block: 0.5rem; background: var(--parchment) }

.copying { display: flex; flex-wrap: wrap; align-items: center; gap: 0.3rem 0.75rem }

.bench { display: grid; grid-template-columns: repeat(3, minmax(0, 1fr)); align-items: start; gap: 1rem 2rem }

.month { display: grid; grid-template-columns: 2.2rem minmax(0, 1fr) 3.4rem auto; align-items: center; gap: 0.4rem }

.month span { white-space: nowrap }

.outcome { display: grid; gap: 0.6rem; text-align: center }

.outcome :global(svg) { pointer-events: none }

.no-wheel { display: grid; place-content: center; width: 100%; max-width: 20rem; aspect-ratio: 1; margin: 0 auto; border: 2px dashed var(--rule-line); border-radius: 50%; color: var(--faded-ink) }

.total:not(.danger) { font: 700 1.2rem var(--font-heading) }

.made { display: grid; gap: 0.3rem }

textarea { min-width: 0; max-height: 12rem; background-color: var(--background); font-size: 0.85rem; word-break: break-all; resize: none }

small { color: var(--faded-ink) }

.parchment :global(.reading) { overflow-wrap: anywhere }

@media (max-width: 1099px) {
  .bench { grid-template-columns: repeat(2, minmax(0, 1fr)) }

  .outcome { grid-column: 1 / -1 }
}

@media (max-width: 759px) {
  .workshop { width: 100%; height: 100%; max-height: none; margin: 0; border-radius: 0 }

  .bench { grid-template-columns: minmax(0, 1fr) }
}
