.lane { position: relative; background: var(--well); overflow: hidden; user-select: none }
.cloud { height: calc(var(--lane-height) * 1.15); border-radius: 8px 8px 0 0 }
.flame { height: var(--lane-height); margin-top: 2px; border-radius: 0 0 8px 8px }
.lane > svg { display: block; width: 100%; height: 100% }
.gradients { position: absolute; width: 0; height: 0 }

path { fill: none; vector-effect: non-scaling-stroke; stroke-linejoin: round; stroke-linecap: round }
.grid { stroke: #ffffff0d }
.density { fill: #fff3d61f; stroke: #fff3d655 }
.pops { stroke-width: 3.4px; opacity: 0.92 }
.band { opacity: 0.13 }
.fire { fill: url(#fire) }
.fire-edge { stroke: var(--ember); stroke-width: 1.5px }
.temperature { stroke: var(--cream); stroke-width: 2px }

.lane-name, .scale {
  position: absolute;
  font-size: 11px;
  color: #cdbfb2;
  text-shadow: 0 0 3px #000, 0 0 3px #000;
  pointer-events: none;
}

.lane-name { left: 8px; top: 4px; letter-spacing: 0.08em; text-transform: uppercase }
.flame .lane-name { top: auto; bottom: 3px; left: 24px }
.scale { inset: 12.5% 6px 12.5% auto; display: grid; grid-auto-rows: 1fr; place-items: center end; line-height: 1 }
