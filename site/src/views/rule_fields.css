.naming :global(input) { flex: 1 }
