header { display: flex; flex-wrap: wrap; align-items: center; gap: 0.6rem 1.25rem; margin-bottom: 0.8rem }

hgroup { margin-right: auto }

h1 { color: var(--moonlight); font-size: 1.85rem; font-style: italic; line-height: 1.1 }

hgroup p { margin: 0; color: var(--mist) }

.wolves { display: flex; gap: 0.25rem; padding: 0.25rem; border: 0; border-radius: 12px; background: var(--dusk); box-shadow: none }

.wolves :global([role=tab]) {
  display: flex;
  flex: auto;
  flex-direction: column;
  gap: 0.15rem;
  height: auto;
  margin: 0;
  padding: 0.3rem 0.85rem;
  border: 0;
  border-radius: 9px;
  color: var(--mist);
  font: 700 0.98rem var(--font-heading);
  box-shadow: none;
}

.wolves :global([role=tab]:hover) { background: #fff1 }

.wolves :global([role=tab][aria-selected=true]) { background: var(--parchment); color: var(--ink) }

.tools { display: flex; gap: 0.5rem }

.tools button { background: none; color: #e4e7f7 }

.tools button:hover { background: #fff1 }

header :global(:focus-visible) { outline-color: #f5c531 }

.help { display: grid; gap: 0.7rem }

.help h2 { outline: none }

.help button { justify-self: end }

@media (max-width: 1099px) {
  .wolves { order: 1; width: 100% }
}

@media (max-width: 759px) {
  .wolves :global([role=tab]) { padding-inline: 0.2rem; font-size: 0.85rem; line-height: 1.15; white-space: normal }

  .tools { margin-left: -0.7rem }
}
