/* The buttons have cells of their own, so they stay where they are as stops come and go. */
.route { --row-under-buttons: 2; display: grid; grid-template-columns: minmax(0, 1fr) auto auto; align-items: start; gap: 0.4rem }
.stops { display: flex; grid-area: 1 / 1; align-items: center; gap: 0.6rem; overflow-anchor: none }
h2 { margin: 0; color: var(--muted-foreground); font-size: 0.95rem }
ol { display: flex; flex-wrap: wrap; gap: 0.25rem; margin: 0; padding: 0; list-style: none; outline: none }

/* Every stop is one size, so the lanes don't move as the mark goes from one to the next. */
.stop { position: relative; display: grid; place-content: center; gap: 0; width: 3.3rem; height: 2.4rem; padding: 0; overflow: hidden; border: 1px solid var(--border); border-radius: 7px; background: var(--card); text-align: center }
.stop:hover, .stop.picked { border-color: var(--muted-foreground) }
.stop[aria-current="true"] { background: #ffcf5a22; color: var(--brass) }
.stop.picked[aria-current="true"] { border-color: var(--brass) }
.stop b { display: flex; align-items: center; justify-content: center; gap: 0.2rem; line-height: 1.1 }
.stop small { color: inherit; font-size: 0.68rem; line-height: 1.2; white-space: nowrap }
.progress { position: absolute; bottom: 0; left: 0; height: 3px; background: var(--brass) }

.controls { display: flex; grid-area: 1 / 2; align-items: center; min-height: 2.4rem; gap: 0.2rem }
.picked-stop { grid-area: 1 / 3 }
#picked-stop { width: 4.6rem; color: var(--muted-foreground); font-size: 0.85rem; white-space: nowrap }
#picked-stop b { color: var(--foreground) }
select { flex: none; width: auto }

/* It's one size in either state, so the buttons beside it stay where they are. */
.grounding { width: 7.2rem; padding-inline: 0; white-space: nowrap }
.grounding small { display: none }
.grounding[aria-pressed="false"] { --ground: currentColor; background: none; color: var(--muted-foreground); box-shadow: inset 0 0 0 1px var(--border) }
.grounding[aria-pressed="true"] { background: #5fe6f526; color: var(--ground); box-shadow: inset 0 0 0 1px var(--ground) }

@media (pointer: coarse) {
  .stops, .controls { min-height: 2.75rem }
}

@media (max-width: 52rem) {
  h2 { display: none }
  .picked-stop { gap: 0.15rem }
  #picked-stop { font-size: 0.75rem }
  .grounding { flex-direction: column; gap: 0; width: 2.3rem; padding: 0 }
  .grounding span { display: none }
  .grounding small { display: block; color: inherit; font-size: 0.7rem; line-height: 1 }
}

@media (max-width: 47rem) {
  .route { --row-under-buttons: 3; grid-template-columns: minmax(0, 1fr) auto }
  .stops, .controls { min-height: 2.4rem }
  .picked-stop { grid-area: 2 / 1 / auto / -1 }
  #picked-stop { flex: 1; min-width: 0; white-space: normal }

  /* A second line of stops would push the picked one's buttons down, so a few get narrower. */
  ol { flex-wrap: var(--wrap, nowrap); min-width: 0 }
  li { min-width: 0 }
  .stop { max-width: 100% }
}

/* Three stops fit beside the buttons, or two on the narrowest phones. More get a row of their own,
   where they may wrap. It reaches back under the song's name, if app.css has put that beside it. */
.stops:has(li:nth-child(4)) {
  --wrap: wrap;
  grid-area: var(--row-under-buttons) / 1 / auto / -1;
  margin-inline-start: calc(-1 * var(--song-width, 0rem));
}

@media (max-width: 24rem) {
  .stops:has(li:nth-child(3)) { grid-area: var(--row-under-buttons) / 1 / auto / -1 }
}
