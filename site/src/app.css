.page {
  max-width: 92rem;
  margin: 0 auto;
  padding: 0.9rem 1.25rem 2rem;
  background: none;
}

header {
  display: flex;
  flex-wrap: wrap;
  align-items: center;
  gap: 0.6rem 1.25rem;
  margin-bottom: 0.9rem;
}

h1 { margin-right: auto; color: var(--moonlight); font-size: 1.85rem; font-style: italic }

main {
  display: grid;
  grid-template-columns: minmax(0, 10fr) minmax(0, 12fr) minmax(0, 10fr);
  align-items: start;
  gap: 1rem;
}

.column { display: flex; flex-direction: column; gap: 1rem; min-width: 0 }
