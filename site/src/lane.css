.lane { display: block; width: 100%; cursor: crosshair; touch-action: pan-y pinch-zoom; user-select: none }
.lane.over-knob { cursor: ns-resize }

/* A touch is lost if the shape that it began on is redrawn, so the lane itself takes them. */
.lane > :global(*) { pointer-events: none }

text { text-anchor: middle; dominant-baseline: central; font-size: 10px; font-weight: 700 }

.swell { fill: none; stroke: var(--lane); stroke-width: 1.6; stroke-linejoin: round }
.swell-fill { fill: var(--lane); opacity: 0.17 }
.hint { fill: var(--muted-foreground); font-size: 13px; font-weight: 400 }
.carried { fill: var(--lane) }

.outline { fill: none; stroke: #fff; stroke-dasharray: 3 2; opacity: 0.8 }
.outline text { fill: #fff; stroke: none }

.cursor { fill: #ffffff0a; stroke: #ffffff70 }
.lane:focus { outline: none }
.lane:focus-visible .cursor { stroke: #fff; stroke-width: 2 }
