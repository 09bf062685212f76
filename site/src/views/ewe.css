aside.parchment { display: grid; grid-template-columns: 3.6rem 1fr; gap: 0.45rem 0.75rem; padding-block: 0.75rem; background: #dfe8d4; --secondary: #bfd3ac; --accent: #b0c89a }

aside:focus { outline: none }

svg { grid-row: span 2; align-self: center; overflow: visible }

p { font: italic 1.02rem/1.3 var(--font-heading); overflow-wrap: anywhere }

div { display: flex; flex-wrap: wrap; gap: 0.4rem }
