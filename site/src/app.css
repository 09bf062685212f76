.page { max-width: 92rem; margin: 0 auto; padding: 0.8rem 1.25rem 1.5rem; background: none }

main :global([role=tabpanel]) { padding: 0 }

.board {
  display: grid;
  grid-template: "asking studying building" / minmax(0, 10fr) minmax(0, 12fr) minmax(0, 10fr);
  align-items: start;
  gap: 1rem;
}

.column { display: flex; flex-direction: column; gap: 1rem; min-width: 0 }

.asking { grid-area: asking }
.studying { grid-area: studying }
.building { grid-area: building }

/* With three columns, the notebook may scroll on past the wolf and the sheet. */
@media (min-width: 1100px) {
  .asking, .building {
    position: sticky;
    top: 0.5rem;
    max-height: calc(100dvh - 1rem);
    overflow-y: auto;
    border-radius: 14px;
    scrollbar-width: thin;
  }
}

@media (max-width: 1099px) {
  .board { grid-template: "asking studying" auto "building studying" 1fr / minmax(0, 10fr) minmax(0, 11fr) }
}

@media (max-width: 759px) {
  .page { padding-inline: 0.6rem }

  .board { grid-template: "asking" "studying" "building" / minmax(0, 1fr) }
}
