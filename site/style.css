@import "stet/look";

@palette { color: #b23a2e; gray: warm }

/* It's always night here, with pages of parchment laid on it, whatever the device prefers. */
:root {
  --night: #12162e;
  --dusk: #1d2447;
  --moonlight: #f7e7b0;
  --mist: #b9c0e0;
  --parchment: #f8f0dc;
  --rule-line: #e0d2b0;
  --ink: #2c2418;
  --faded-ink: #6a5c44;
  --radius: 8px;
  --font-heading: "Iowan Old Style", "Palatino Linotype", Palatino, Georgia, "Liberation Serif", serif;
}

html, body { background: var(--night) }

h1, h2, h3 { margin: 0; font-family: var(--font-heading); font-weight: 700; letter-spacing: 0 }

p { margin: 0 }

.parchment {
  --background: #fffcf4;
  --card: var(--parchment);
  --muted: #f1e6ca;
  --secondary: #e9dab4;
  --accent: #dfcc9d;
  --border: var(--rule-line);
  --muted-foreground: var(--faded-ink);
  display: flex;
  flex-direction: column;
  gap: 0.75rem;
  min-width: 0;
  padding: 1rem 1.15rem;
  border-radius: 14px;
  background: var(--parchment);
  color: var(--ink);
  box-shadow: 0 6px 24px #0006;
}

dialog { background: var(--parchment); color: var(--ink); --secondary: #e9dab4; --accent: #dfcc9d }

.parchment h2, dialog h2 { font-size: 1.3rem }

/* The sheet and the workshop are filled in alike. */
.fields { display: grid; gap: 0.8rem }

:where(.fields) fieldset { display: grid; gap: 0.4rem; min-width: 0; margin: 0; padding: 0; border: 0 }

.fields legend { margin-bottom: 0.3rem; padding: 0; font: 700 1.05rem var(--font-heading) }

:where(.fields) label { display: flex; flex-direction: column; align-items: stretch; gap: 0.15rem; font-weight: 400 }

:where(.fields) :is(input, select) { min-width: 0; padding-inline: 0.45rem; background-color: var(--background) }

.fields input { font-variant-numeric: tabular-nums }

.fields [aria-invalid=true] { border-color: var(--destructive); background-color: var(--destructive-soft) }

.fields .months span::before, .fields .rule legend::before {
  content: "";
  display: inline-block;
  width: 0.65rem;
  height: 0.65rem;
  margin-right: 0.3rem;
  border-radius: 50%;
  background: var(--month-color);
}

.clause { display: flex; align-items: center; gap: 0.4rem; white-space: nowrap }

.clause input { width: 4rem }

.clause select { flex: 1; padding-right: 1.6rem }

.roomy p.clause { flex-wrap: wrap }

.roomy .clause select { flex-basis: 10rem }

.periods { display: grid; grid-template-columns: repeat(3, minmax(0, 1fr)); align-items: end; gap: 0.5rem }

/* There's always room for 9,999, even if "years" has to go below it. */
.periods .clause { flex-wrap: wrap; gap: 0 0.25rem }

.periods input { flex: 1; min-width: calc(4.75ch + 0.9rem + 2px); max-width: 4rem }

.reading { font-size: 0.82rem }

.reading:not(.danger) { color: var(--faded-ink) }

/* A month has the same color in the sheet and on the wheel. */
.month-0 { --month-color: #9cc3e0 }
.month-1 { --month-color: #a9d1a4 }
.month-2 { --month-color: #e9b48f }
.month-3 { --month-color: #c4b0e0 }
.month-4 { --month-color: #8fcfc6 }
.month-5 { --month-color: #e8abc0 }
.month-6 { --month-color: #c9c497 }
.month-7 { --month-color: #7f9ff0 }
.month-8 { --month-color: #85b84c }
.month-9 { --month-color: #ee8a55 }
.month-10 { --month-color: #d983d6 }
.month-11 { --month-color: #a3a0a0 }
.extra_days { --month-color: #c2362a }
.extra_month { --month-color: #f5c531 }

@media (prefers-reduced-motion: reduce) {
  *, ::before, ::after { animation: none !important; transition: none !important }
}
