/* It's always one line high, so the lanes don't move when a stroke puts the song on the list. */
.song-bar { display: flex; align-items: center; gap: 0.6rem; height: 2.4rem }
.song-bar > :global(button) { flex: none }

p { display: flex; align-items: center; gap: 0.5rem; min-width: 0; margin: 0 }
.name { overflow: hidden; text-overflow: ellipsis; white-space: pre }
.badge { flex: none }

@media (max-width: 52rem) {
  .song-bar { gap: 0.4rem; font-size: 0.875rem }
  p { flex: 1; gap: 0.3rem }
}
