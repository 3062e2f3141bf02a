header { display: flex; align-items: center; gap: 4px; margin-bottom: 10px }
h2 { margin: 0 auto 0 0; font-family: var(--font-heading); font-size: 20px; color: var(--cream) }
select { width: 100% }
.batches { margin: 6px 0 12px; gap: 12px }
.swatch { width: 9px; height: 11px; flex: none; border-radius: 50% 50% 50% 50% / 40% 40% 60% 60% }
