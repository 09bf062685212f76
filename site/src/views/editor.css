.fields { display: grid; gap: 0.8rem }

fieldset { display: grid; gap: 0.4rem; min-width: 0; margin: 0; padding: 0; border: 0 }

legend { margin-bottom: 0.3rem; padding: 0; font: 700 1.05rem var(--font-heading) }

label { display: flex; flex-direction: column; align-items: stretch; gap: 0.15rem; font-weight: 400 }

input, select { min-width: 0; padding-inline: 0.45rem; background-color: var(--background) }

input { font-variant-numeric: tabular-nums }

input[aria-invalid=true] { border-color: var(--destructive); background-color: var(--destructive-soft) }

.months { grid-template-columns: repeat(4, minmax(0, 1fr)); gap: 0.4rem 0.5rem }

.months .reading { grid-column: 1 / -1 }

.months label { white-space: nowrap }

/* An inventor's names may be twice as long as a regular's. */
.roomy .months { grid-template-columns: repeat(auto-fill, minmax(8rem, 1fr)) }

.roomy .months label { justify-content: end; white-space: normal; overflow-wrap: anywhere }

.roomy p.clause { flex-wrap: wrap }

.roomy .clause select { flex-basis: 10rem }

.months span::before, .rule legend::before {
  content: "";
  display: inline-block;
  width: 0.65rem;
  height: 0.65rem;
  margin-right: 0.3rem;
  border-radius: 50%;
  background: var(--month-color);
}

.clause { display: flex; align-items: center; gap: 0.4rem; white-space: nowrap }

.clause input { width: 4rem }

.clause select { flex: 1; padding-right: 1.6rem }

.periods { display: grid; grid-template-columns: repeat(3, minmax(0, 1fr)); gap: 0.5rem }

.reading { font-size: 0.82rem }

.reading:not(.danger) { color: var(--faded-ink) }

/* The sheet is still there to be read once the game is over. */
:is(input, select):disabled { opacity: 1; color: var(--ink); background-color: transparent }
