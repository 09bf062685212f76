.offer { display: flex; align-items: center; gap: 0.7rem; padding-top: 0.7rem; border-top: 1px solid var(--rule-line) }

.offer button { flex: none }

small { display: block; color: var(--faded-ink) }

.parting {
  display: grid;
  grid-template: "title title title" "both fork theirs" 1fr "both fork ours" 1fr / 1fr 40px 1fr;
  align-items: center;
  gap: 0.1rem 0.5rem;
  margin: 0;
  padding: 0.6rem 0.8rem;
  border: 1px solid var(--rule-line);
  border-radius: 10px;
  background: var(--background);
  line-height: 1.25;
}

figcaption { grid-area: title; margin: 0; color: var(--ink); font-size: 1em; text-align: center }

span { display: block; text-wrap: balance; overflow-wrap: anywhere; font: 700 0.98rem var(--font-heading) }

svg { grid-area: fork }

path { fill: none; stroke-width: 2.5 }

.both { grid-area: both; text-align: right }
.theirs { grid-area: theirs; color: #25683f }
.ours { grid-area: ours; color: #9c2b20 }
