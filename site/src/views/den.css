.den { border-radius: 14px; box-shadow: 0 6px 24px #0006 }

.den > .parchment { border-radius: 0 0 14px 14px; box-shadow: none }

.clearing {
  overflow: hidden;
  padding-top: 0.9rem;
  border-radius: 14px 14px 0 0;
  background: linear-gradient(#222a55, #3a4684 70%, #6a6aa0);
}

form { display: grid; gap: 0.5rem }

form > label { font: 700 1.2rem var(--font-heading) }

.entry { display: flex; align-items: center; gap: 0.6rem }

.entry input { flex: 1; min-width: 0; font-size: 1.15rem; font-variant-numeric: tabular-nums }

.entry span { font: 700 1.2rem var(--font-heading) }

.aim { display: grid; gap: 0.25rem; color: var(--faded-ink) }

.aim input, .aim select { flex: 1; width: 0; font-size: inherit }

input, select { background-color: var(--background) }
