.unread { grid-column: 1 / -1; display: flex; flex-wrap: wrap; align-items: center; gap: 6px; margin: 0 0 8px }
p { flex: 1 1 240px; margin: 0 }
