.tally {
  display: flex;
  justify-content: space-between;
  align-items: baseline;
  margin: 0;
  font-size: 11px;
  line-height: 1.2;
  text-align: center;
  color: var(--muted-foreground);
}

.tally b { display: block; font-size: 15px; font-variant-numeric: tabular-nums; color: var(--cream) }
.to-come { height: 14px; margin: 2px 0 0; font-size: 11px; line-height: 14px; text-align: right; color: var(--muted-foreground) }

svg { width: 100%; margin: auto 0 4px; overflow: visible; fill: none; stroke-linecap: round; pointer-events: none }
.burner { fill: #4a403b }
.tongue { fill: var(--ember) }
.core { fill: var(--gas) }
.inside { fill: #0006 }
.wall { stroke-width: 4 }
.metal-copper .wall { stroke: #d9895b; stroke-width: 3 }
.metal-steel .wall { stroke: #aeb6bf }
.metal-iron .wall { stroke: #66626a; stroke-width: 6 }
.handle { stroke: #7a5640; stroke-width: 6 }
.glow { stroke: #ff5a26; stroke-width: 4; filter: drop-shadow(0 0 4px #ff5a26) }
.raw { stroke-width: 2.4 }
.puff-shadows { stroke: #b89868; stroke-width: 4.6 }
.puffs { stroke: var(--cream); stroke-width: 3.4 }
.hulls { stroke-width: 2.2 }
.reading { fill: var(--muted-foreground); font-size: 11px; text-anchor: middle }

@media (max-width: 640px) {
  svg { grid-area: 1 / 2 / 4; margin: -10px 0 0 }
  .reading { font-size: 13px }
}
