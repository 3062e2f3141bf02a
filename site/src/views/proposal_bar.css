.proposal { display: flex; flex-wrap: wrap; align-items: center; gap: 6px; font-size: 12.5px }
.verdict { flex: 1 1 240px; color: var(--gas) }
p { margin: 0 }
.late { color: var(--late) }
.short { color: #c4ccd8 }
