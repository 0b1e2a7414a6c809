.transport { display: flex; align-items: center; gap: 1rem }
.play { flex: none; width: 6.25rem; height: 2.6rem; border-radius: 2rem; font-size: 1rem; font-weight: 700 }
.play :global(svg) { fill: currentColor }

label { flex: 1; gap: 0; width: 7.25rem; min-width: 0; font-size: 0.75rem }
label span { display: flex; justify-content: space-between; color: var(--muted-foreground); white-space: nowrap }
label b { color: var(--foreground); font-variant-numeric: tabular-nums }
input { width: 100%; min-width: 0 }
