.drummer { position: absolute; inset: 0; width: 100%; overflow: visible; pointer-events: none; will-change: transform }
path { fill: none; stroke-linecap: round; stroke-linejoin: round }

.figure { filter: drop-shadow(0 0 1.5px #000) }
.aura { fill: #bfeaff26 }
.sweater { fill: #f6efe2 }
.sleeve { stroke: #f6efe2; stroke-width: 5 }
.stripes { stroke: var(--lane); stroke-width: 2.2; stroke-linecap: butt }
.finger { stroke: var(--lane); stroke-width: 3 }
.trousers { stroke: #4b4580; stroke-width: 6 }
.sock { stroke: #fff; stroke-width: 5 }
.hair { stroke: #fff; stroke-width: 2 }
.face { fill: color-mix(in oklab, var(--lane) 75%, #fff) }
.zapped .face { fill: var(--spark) }
.features { fill: none; stroke: #201733; stroke-width: 1.4 }

.flare { fill: #bfeaff38 }
.rays { fill: none; stroke: var(--spark); stroke-width: 8; stroke-dasharray: 1 9 }
.halo { stroke: #6fd0ff88; stroke-width: 8 }
.core { fill: none; stroke: #fff; stroke-width: 2.6 }
