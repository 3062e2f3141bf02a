.lane { position: relative; user-select: none }
.cloud { height: calc(var(--lane-height) * 1.15); border-radius: 8px 8px 0 0 }
.flame { height: var(--lane-height); margin-top: 2px; border-radius: 0 0 8px 8px }
.gradients { position: absolute; width: 0; height: 0 }

path { fill: none; vector-effect: non-scaling-stroke; stroke-linejoin: round; stroke-linecap: round }
.grid { stroke: #ffffff0d }
.density { fill: #fff3d61f; stroke: #fff3d655 }
.pops { stroke-width: 3.4px; opacity: 0.92 }
.flash { stroke: white; stroke-width: 8px; opacity: 0.85 }
.band { opacity: 0.13 }
.fire { fill: url(#fire) }
.fire-edge { stroke: var(--ember); stroke-width: 1.5px }
.sketch, .proposed { stroke: var(--gas); stroke-width: 2px }
.sketch { stroke-dasharray: 5 5 }
.too-slow { fill: #ff4d4d44; stroke: var(--late); vector-effect: non-scaling-stroke }
.out-of-kernels { fill: #aab4c433 }
.temperature { stroke: var(--cream); stroke-width: 2px }

.lane-name, .scale { position: absolute; font-size: 10.5px; line-height: 1; color: var(--muted-foreground) }

.lane-name {
  inset: 0 calc(100% + 4px) 0 auto;
  writing-mode: vertical-rl;
  rotate: 180deg;
  text-align: center;
  letter-spacing: 0.12em;
  text-transform: uppercase;
}

.scale {
  inset: 12.5% auto 12.5% calc(100% + 5px);
  display: grid;
  grid-auto-rows: 1fr;
  align-items: center;
  white-space: nowrap;
}

.prompt { position: absolute; inset: auto 0 22%; text-align: center; color: #cdbfb2; pointer-events: none }
