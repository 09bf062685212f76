.den { border-radius: 14px; box-shadow: 0 6px 24px #0006 }

.den > .parchment { border-radius: 0 0 14px 14px; box-shadow: none }

.clearing {
  overflow: hidden;
  padding-top: 0.9rem;
  border-radius: 14px 14px 0 0;
  background: linear-gradient(#222a55, #3a4684 70%, #6a6aa0);
}

.speech {
  position: relative;
  display: grid;
  align-content: center;
  min-height: 6.2rem;
  margin: 0 0.9rem;
  padding: 0.6rem 1rem;
  border-radius: 16px;
  background: #fffdf6;
  color: var(--ink);
  text-align: center;
  overflow-wrap: anywhere;
}

.speech::after {
  content: "";
  position: absolute;
  top: calc(100% - 1px);
  left: 52%;
  width: 22px;
  height: 22px;
  background: inherit;
  clip-path: polygon(0 0, 100% 0, 0 100%);
}

.headline { color: #9c2b20; font: 700 1.45rem/1.25 var(--font-heading) }

form { display: grid; gap: 0.5rem }

form > label { font: 700 1.2rem var(--font-heading) }

.entry { display: flex; align-items: center; gap: 0.6rem }

.entry input { flex: 1; min-width: 0; font-size: 1.15rem; font-variant-numeric: tabular-nums }

.entry span { font: 700 1.2rem var(--font-heading) }

.aim { display: grid; gap: 0.25rem; color: var(--faded-ink) }

.aim input, .aim select { flex: 1; width: 0; font-size: inherit }

input, select { background-color: var(--background) }
