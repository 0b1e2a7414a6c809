.stage {
  display: grid;
  /* These are the widths of the two pictures, so that both are drawn at one scale. */
  grid-template-columns: 7rem minmax(0, 1000fr) minmax(0, 150fr);
  overflow: clip;
  border: 1px solid var(--border);
  border-radius: 14px;
  background: #0e0a17;
}

.ruler { grid-column: 2; width: 100% }
.ruler text { fill: #857c9c; font-size: 10px; text-anchor: middle }
.ruler .room { fill: var(--brass); font-weight: 700; text-anchor: start }
.ruler .downbeat { fill: var(--foreground); font-size: 12px; font-weight: 700 }

.storey { display: contents }
.corridor { position: relative }
.silenced .corridor { opacity: 0.45 }

header {
  display: grid;
  grid-column: 1;
  grid-template-columns: 1fr auto;
  align-content: center;
  align-items: center;
  gap: 0.3rem 0;
  padding: 0 0.5rem 0 0.7rem;
  border-bottom: 2px solid #0e0a17;
  border-left: 4px solid var(--lane);
  background: color-mix(in oklab, var(--lane) 7%, #130f1f);
}

h2 { margin: 0; color: var(--lane); font-size: 1.15rem }

.gauge { grid-column: 1 / -1; height: 5px; overflow: hidden; border-radius: 3px; background: #ffffff1a }
.gauge div { height: 100%; background: var(--lane) }
.held { grid-column: 1 / -1; margin: 0; color: var(--muted-foreground); font-size: 0.75rem }
.held b { color: var(--foreground) }

.bay { z-index: 1; grid-area: 2 / 3 / span 5 }
.bay-title { grid-area: 1 / 3; align-self: center; margin: 0 0.5rem; color: var(--muted-foreground); font-size: 0.7rem }

/* A phone has each lane's name above it, and leaves the wires to their list. */
@media (max-width: 52rem) {
  .stage { display: block; margin-inline: -0.6rem; border-inline: 0; border-radius: 0 }
  .bay, .bay-title { display: none }
  .ruler { display: block }
  .ruler .room { font-size: 9px }
  header { grid-template-columns: 3.5rem auto 1fr 3.5rem; gap: 0.6rem }
  h2 { font-size: 1rem }
  .gauge, .held { grid-column: auto }
}
