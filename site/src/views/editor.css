.months { grid-template-columns: repeat(4, minmax(0, 1fr)); gap: 0.4rem 0.5rem }

.months :global(.reading) { grid-column: 1 / -1 }

.months label { white-space: nowrap }

/* An inventor's names may be twice as long as a regular's. */
.roomy .months { grid-template-columns: repeat(auto-fill, minmax(8rem, 1fr)) }

.roomy .months label { justify-content: end; white-space: normal; overflow-wrap: anywhere }

/* The sheet is still there to be read once the game is over. */
.fields :global(:is(input, select):disabled) { opacity: 1; color: var(--ink); background-color: transparent }
