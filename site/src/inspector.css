.inspector {
  position: sticky;
  bottom: 0;
  z-index: 2;
  display: flex;
  flex-wrap: wrap;
  grid-column: 1 / -1;
  align-items: center;
  justify-content: space-between;
  gap: 0.25rem 1.25rem;
  min-height: 2.75rem;
  padding: 0.35rem 1rem;
  border-top: 1px solid var(--border);
  background: var(--card);
  font-size: 0.875rem;
}

.seek { display: flex; gap: 0.2rem; margin-right: -0.5rem }
p { flex: 1 1 15rem; margin: 0; line-height: 1.15 }
b { color: var(--lane, var(--brass)) }

.stepper, .turns { display: flex; align-items: center }
.stepper span, .turns > span { margin-right: 0.4rem; color: var(--muted-foreground) }
.stepper strong { width: 3.6rem; font-size: 0.8rem; text-align: center }

.turns button { padding-inline: 0.45rem; font-size: 0.8rem; white-space: nowrap }
.turns button[aria-pressed="true"] { background: var(--foreground); color: var(--background) }

/* The story gets a row of its own, and the arrows stay put as it grows. */
@media (max-width: 66rem) {
  p { flex-basis: calc(100% - 6rem) }
  .seek { align-self: end }
}

@media (max-width: 30rem) {
  .inspector { column-gap: 0.6rem; padding-inline: 0.6rem }
  .seek { margin-right: 0 }
  .stepper strong { width: 2.2rem; line-height: 1 }
  .turns, .segmented, .turns button { flex: auto }
  .turns button { padding-inline: 0.15rem }
}
