.recipe { display: grid; grid-template-columns: repeat(2, minmax(0, 1fr)); gap: 10px 8px }
.measure { grid-column: 1 / -1; display: grid; grid-template-columns: 1fr auto; gap: 2px }
.measure b { font-variant-numeric: tabular-nums; color: var(--cream) }
.measure input, .span { grid-column: 1 / -1; width: 100%; margin: 0 }
.actions { grid-column: 1 / -1; display: flex; flex-wrap: wrap; gap: 6px }
.actions > :global(button) { flex-grow: 1 }
