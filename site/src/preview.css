.counter { display: flex; align-items: center; padding: 0.15rem 0.4rem; border: 1px solid var(--border); border-radius: 2rem; background: var(--card) }
.counter p { display: grid; flex: 1; min-width: 9.5rem; margin: 0; line-height: 1.25; text-align: center }
.counter span { color: var(--brass); font-size: 0.78rem }

label { flex: 0 1 18rem; gap: 0; font-size: 0.8rem }

.bars { display: grid; grid-template-columns: repeat(auto-fill, minmax(clamp(5.4rem, 9vw, 7.1rem), 1fr)); gap: 0.35rem }
.bar { display: block; padding: 0; border: 1px solid var(--border); border-radius: 7px; background: #110d1b }
.bar:hover { border-color: var(--muted-foreground) }
.bar.lead-in { border-style: dashed; background: none }
.bar[aria-current="true"] { border-color: var(--brass); box-shadow: 0 0 12px #ffcf5a44 }
.bar svg { display: block; width: 100%; height: auto }

.title { fill: var(--foreground); font-size: 11px; font-weight: 700 }
.room { fill: var(--brass); font-size: 11px; font-weight: 700; text-anchor: middle }
.caption { fill: var(--muted-foreground); font-size: 9px; text-anchor: middle }
.beats { stroke: #ffffff14 }
.hits { stroke: var(--lane); stroke-width: 3.6; stroke-linecap: round }
.leftover { fill: var(--lane); font-size: 10px; font-weight: 700; text-anchor: middle }
rect { fill: #ffffff0d }
.matched rect { fill: #ffcf5a22; stroke: var(--brass) }
