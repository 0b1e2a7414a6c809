text { text-anchor: middle; dominant-baseline: central; font-size: 10px; font-weight: 700 }

.wall { fill: color-mix(in oklab, var(--lane) 9%, #171226) }
.beat { fill: #fff; opacity: 0.03 }
.wainscot { fill: #000; opacity: 0.22 }
.seam { stroke: #fff; opacity: 0.05 }
.floor { fill: #0e0a17 }
.door { fill: color-mix(in oklab, var(--lane) 13%, #272038); stroke: #0005 }
.panel { fill: #0002; stroke: #ffffff0d }

.strands { fill: none; stroke-width: 3.2; stroke-linecap: round }
.layer-0 { stroke: var(--lane) }
.layer-1 { stroke: color-mix(in oklab, var(--lane) 78%, #2a1030) }
.layer-2 { stroke: color-mix(in oklab, var(--lane) 58%, #2a1030) }
.pile { fill: var(--lane); font-size: 9.5px }
.pile.bare { fill: #857c9c }

.knob path { fill: none; stroke: #9a91b3; stroke-dasharray: 1 4; stroke-linecap: round }
.knob circle { fill: #352d48; stroke: #857c9c; stroke-width: 1.2 }
.knob text { fill: #d5cee6; font-size: 10.5px }
.knob.fires path { stroke: var(--spark); stroke-width: 1.4; stroke-dasharray: none }
.knob.fires circle { fill: url(#brass); stroke: #6b4410 }
.knob.fires text { fill: #33200a }
.knob.locked rect { fill: #8f87a8; stroke: #171226 }
.knob.locked .shackle { stroke: #b0a7c7; stroke-width: 2; stroke-dasharray: none }
.knob.locked:not(.idle) text { fill: #171226 }
.knob.idle :is(circle, rect) { fill: #171226; stroke: #ff6b6b; stroke-width: 1.5; stroke-dasharray: 3 2 }
.knob.idle .cross { stroke: #ff6b6b; stroke-width: 2; stroke-dasharray: none }

.turn rect { fill: #f3eefc }
.turn text { fill: #171226; font-size: 9px }
.turn.locked rect { fill: #171226; stroke: #857c9c; stroke-width: 0.8 }
.turn.locked text { fill: #d5cee6 }

.transfer { fill: var(--wire); stroke: #171226; stroke-width: 3; paint-order: stroke }
.earth { fill: none; stroke: var(--ground); stroke-width: 1.5; stroke-linecap: round }
.earth-icon { width: 0.85rem; height: 0.85rem }

.limit path { stroke: var(--overflow); stroke-dasharray: 6 5; opacity: 0.35 }
.limit text { fill: var(--overflow); font-size: 8.5px; font-weight: 400; stroke: #171226; stroke-width: 3; paint-order: stroke }
