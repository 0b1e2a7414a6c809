main { display: grid; grid-template-columns: minmax(0, 1fr); align-content: start; gap: 0.6rem; max-width: 88rem; margin: auto; padding: 0.75rem 1.25rem 3rem }

.masthead { display: flex; flex-wrap: wrap; align-items: center; justify-content: space-between; gap: 0.6rem 1.25rem }

h1 { margin: 0; font-size: 1.65rem; line-height: 1 }
h1 em { color: var(--brass); text-shadow: 0 0 18px #ffcf5a66 }

h1 small {
  display: block;
  margin-top: 0.3rem;
  color: var(--muted-foreground);
  font: 600 0.65rem var(--font-sans);
  letter-spacing: 0.32em;
  text-transform: uppercase;
}

.overview { display: grid; grid-template-columns: minmax(0, 1fr); gap: inherit }

/* Sharing a row keeps all five lanes on a laptop's first screen. */
@media (min-width: 78rem) {
  .overview { --song-width: 25rem; grid-template-columns: var(--song-width) minmax(0, 1fr); gap: 0 }
}

.panels { display: grid; grid-template-columns: minmax(0, 2fr) minmax(0, 3fr); gap: inherit }

@media (max-width: 66rem) {
  .panels { grid-template-columns: minmax(0, 1fr) }
}

@media (max-width: 52rem) {
  main { padding-inline: 0.6rem }
  .masthead > :global(*) { flex: 1 1 20rem; justify-content: space-between; min-width: 0 }
  h1 small { display: inline; letter-spacing: 0.2em }
}
