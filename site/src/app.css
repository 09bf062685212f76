.page { max-width: 92rem; margin: 0 auto; padding: 0.8rem 1.25rem 1.5rem; background: none }

main :global([role=tabpanel]) { padding: 0 }

.board {
  display: grid;
  grid-template: "asking studying building" / minmax(0, 10fr) minmax(0, 12fr) minmax(0, 10fr);
  align-items: start;
  gap: 1rem;
}

.column { display: flex; flex-direction: column; gap: 1rem; min-width: 0 }

.asking { grid-area: asking }
.studying { grid-area: studying }
.building { grid-area: building }
