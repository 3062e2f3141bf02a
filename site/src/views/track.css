.track {
  display: grid;
  grid-template-columns: var(--hob-width) minmax(0, 1fr);
  gap: 12px;
  padding: 12px 12px 8px;
  background: var(--stove);
  border: 1px solid var(--seam);
  border-radius: 14px;
}

.selected { border-color: #b9822f }
header { display: flex; align-items: center }
.chords { display: flex; flex-wrap: wrap; gap: 0 10px; margin: 0; padding: 0; list-style: none; font-size: 12px }
.chords li { margin: 0 }
h2 { margin: 0 auto 0 0; font-family: var(--font-heading); font-size: 18px; color: var(--cream) }
.summary { margin: 6px 0 0; font-size: 12.5px; color: var(--muted-foreground) }
.score { padding: 0 var(--scale-width) 0 var(--name-width) }
.hob { display: flex; flex-direction: column }
.silent { filter: grayscale(0.9) brightness(0.7) }
.lanes { position: relative }

@media (max-width: 640px) {
  .track { grid-template-columns: minmax(0, 1fr); gap: 8px }
  .hob { display: grid; grid-template: auto 1fr auto / minmax(0, 1fr) 140px; column-gap: 12px }
}
