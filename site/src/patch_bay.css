svg { display: block; width: 100%; overflow: visible; touch-action: pinch-zoom; user-select: none }
path { fill: none; stroke-width: 2.5; stroke-linecap: round; stroke-linejoin: round }

.socket { fill: #1c172c; stroke: var(--lane); stroke-width: 2; cursor: grab }
.socket:hover, .socket.aimed { fill: var(--lane); stroke: #fff }

.cable, .loose { pointer-events: none }
.loose { stroke: #fff; stroke-dasharray: 2 6 }
.cable path { stroke: color-mix(in oklab, var(--wire) 65%, #0e0a17); transition: stroke 250ms }
.cable.live path { stroke: #fff; stroke-width: 3.5; transition: none }
.cable rect { fill: var(--wire) }
.cable text { fill: #141020; font-size: 11px; font-weight: 700; text-anchor: middle; dominant-baseline: central }
