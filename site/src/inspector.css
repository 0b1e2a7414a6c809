/* The dock has one height, and the buttons stand on its foot. So they stay put as the story grows
   upwards, whether the dock is at the foot of the window or of the lanes.

   Each height here also fits 0.75rem of padding and border. A line of the story is 1.05rem, a row of
   buttons is 2.25rem on a touch screen, and rows are 0.25rem apart. A story that needs more lines
   than it's given scrolls. */
.dock {
  position: sticky;
  bottom: 0;
  z-index: 2;
  display: flex;
  grid-column: 1 / -1;
  align-items: end;
  height: 3.9rem;  /* Three lines of story, beside the buttons */
  overflow-anchor: none;
  pointer-events: none;
}

.inspector {
  display: grid;
  flex: 1;
  grid-template: minmax(0, 1fr) / auto minmax(0, 1fr) auto auto auto;
  align-items: end;
  gap: 0.25rem 1.25rem;
  min-width: 0;
  max-height: 100%;
  padding: 0.35rem 1rem;
  border-top: 1px solid var(--border);
  background: var(--card);
  font-size: 0.875rem;
  pointer-events: auto;
}

.seek, .stepper, .turns { display: flex; align-items: center; min-height: 2rem }
.seek { gap: 0.2rem; margin-right: -0.5rem }

p { align-self: center; max-height: 100%; margin: 0; overflow-y: auto; line-height: 1.2 }
.hint { grid-column: 2 / -1 }
b { color: var(--lane, var(--brass)) }

.stepper span, .turns > span { margin-right: 0.4rem; color: var(--muted-foreground) }
.stepper strong { width: 3.6rem; font-size: 0.8rem; text-align: center }

.turns button { padding-inline: 0.45rem; font-size: 0.8rem; white-space: nowrap }
.turns button[aria-pressed="true"] { background: var(--foreground); color: var(--background) }

/* The story gets a row of its own. */
@media (max-width: 78rem) {
  .dock { height: 5.5rem }  /* Two lines of story, over one row of buttons */
  .inspector { grid-template-columns: repeat(4, auto); justify-content: space-between }
  .inspector:has(.hint) { grid-template-columns: auto minmax(0, 1fr) }
  .story { grid-area: 1 / 1 / auto / -1; contain: inline-size }
}

@media (max-width: 54rem) {
  .inspector { column-gap: 0.6rem; padding-inline: 0.6rem }
  .seek { margin-right: 0 }
  .stepper strong { width: 2.2rem; line-height: 1 }
}

/* So do the pile and the gap. */
@media (max-width: 47rem) {
  .dock { height: 10rem }  /* Four lines of story, over two rows of buttons */

  /* Even with just the hint in it, the box reaches as high as those two rows. So no button appears
     under a finger that's on a lane. */
  .inspector { grid-template-columns: auto 1fr auto; min-height: 5.15rem }
  .inspector:has(.story) .seek { grid-area: 3 / 1 }
  .stepper { grid-area: 2 / 1 / auto / 3 }
  .stepper + .stepper { grid-area: 2 / 3 }
  .turns { grid-area: 3 / 2 / auto / -1; contain: inline-size }
  .segmented, .turns button { flex: auto; min-width: 0 }
  .turns button { padding-inline: 0 }
}

@media (max-width: 24rem) {
  .turns > span { display: none }
  .turns button { font-size: min(0.8rem, 3.5vw) }
}
