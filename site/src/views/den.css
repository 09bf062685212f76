.den { border-radius: 14px; box-shadow: 0 6px 24px #0006 }

.den > .parchment { border-radius: 0 0 14px 14px; box-shadow: none }

.clearing {
  overflow: hidden;
  border-radius: 14px 14px 0 0;
  background: linear-gradient(#222a55, #3a4684 70%, #6a6aa0);
}

.score { display: flex; flex-wrap: wrap; justify-content: space-between; gap: 0 0.5rem; padding: 0.5rem 1.1rem; color: #dfe3f7; font-size: 0.88rem }

.practice { padding: 0.05rem 0.4rem; border-radius: 6px; background: var(--moonlight); color: var(--ink) }

/* The question and the final answer are forms of the same shape. */
.den :global(form) { display: grid; gap: 0.5rem }

.den :global(form > label), .entry span { font: 700 1.2rem var(--font-heading) }

.den :global(.entry) { display: flex; flex-wrap: wrap; align-items: center; gap: 0.6rem }

.den :global(.entry > :is(input, select)) { flex: 1; width: 0; background-color: var(--background) }

/* A long number widens its field, and what no longer fits goes to the next line. */
@supports (field-sizing: content) {
  .den :global(.entry > input) { flex-basis: auto; width: auto; min-width: 0; field-sizing: content }

  .den :global(.entry > select) { flex-basis: 6rem }
}

.den :global(form input) { font-size: 1.15rem; font-variant-numeric: tabular-nums }

.aim { display: grid; gap: 0.25rem; color: var(--faded-ink) }
