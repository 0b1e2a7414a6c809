.song-list { width: min(30rem, 100vw - 1.5rem); max-width: none }
header { display: flex; align-items: center; justify-content: space-between }
h2 { margin: 0 }

ul { max-height: 60dvh; margin: 0; padding: 0; overflow-y: auto; list-style: none }
.song { display: flex; flex-wrap: wrap; align-items: center; border-top: 1px solid var(--border) }

.pick { display: flex; flex: 1; align-items: center; gap: 0.5rem; min-width: 0; min-height: 3rem; padding: 0.25rem 0.5rem; outline-offset: -2px; text-align: start }
.pick:hover { background: var(--accent) }
.pick[aria-current="true"] .name { color: var(--brass) }

.name { overflow-wrap: anywhere; white-space: pre-wrap }
.badge { flex: none }
.tempo { flex: none; margin-inline-start: auto; color: var(--muted-foreground); font-size: 0.85rem }

form { display: flex; flex-flow: row wrap; gap: 0.4rem; width: 100%; padding: 0.25rem 0.25rem 0.75rem }
input { flex: 1 1 6rem; width: auto; min-width: 0 }
small { width: 100% }
