# Reviews

## 2027-01-08, after turns (e6a1774)

I drove the built page in Chromium, by mouse, keys and emulated touch, from 320 to 1,920 pixels wide.
No real phone or sound card was used.

These went right:

- 150 random songs with rooms, wires, grounding and turns, against a separate model. The repeat
  agreed, and so did the ledger, the preview's hits and each knob's look, in 14 bars of each.
- The hits sent to Web Audio over 26 bars of two rooms with turns, and bars 999 to 1,005 of a song
  with no repeat.
- The downloads of the ticket's cases 1 and 4, of a loop of 68 bars, and of the largest song (2 s).
- The ticket's case 6, a turn set twice, Undo after the dice, and Delete, a reload and then Keep.
- Two tabs on one song, a full storage, a damaged save, a link cut short, a refused edit to the route,
  a pinch that begins on a tag, and shortcuts typed into a name or a dialog.

### Bugs, worst first

None of them loses a saved song. Steps count from 1, and lanes that aren't named are bare.

**1. A click on a knob's tag can change its gap.**

- Input: open a link whose kick has pile 3 and a knob of gap 8 on step 5, for even bars. Press on the
  tag, slip 1 pixel down, and let go, in a window 1,024 wide. At 1,280, or by touch at 390, slip 2.
- Right: the step is picked, and that's all. README.md says that a click on the tag "changes nothing",
  and the help offers it as the way to pick a knob without changing it. The same slip on the knob
  itself still counts as a click.
- Seen: the gap becomes 7, or 9 for a slip upwards. That's saved with no notice, so a link that was
  only being looked at joins My songs.

**2. On a tablet, a small drag takes the knob away.**

- Input: the same song, on a touch screen 768 wide. Touch the knob, move 3 or 4 pixels up, and lift.
- Right: the knob stays. README.md says "A tap that slips 3 pixels is a drag", so that it won't vanish.
- Seen: the knob is removed, with its turn, and that's saved. It takes 5 pixels to make a drag.

**3. A turn that's set just before the loop ends makes the bar play twice.**

- Input: room A for one bar at 60 bpm, with pile 4 and a knob of gap 4 on the kick's step 1. Pick the
  knob, press Play, and press Even about 0.3 s before the first bar ends.
- Right: bar 2 comes next, and the kick sounds at 4 s and 12 s. The preview now has bar 2 after bar 1,
  and README.md says that a turn goes by the bar on show, and that an edit changes every hit that's at
  least 150 ms away. Pressing it 0.7 s before the end does give that.
- Seen: the counter goes Bar 1, Bar 1, Bar 2. The kick is silent at 4 s and sounds at 8 s, so the
  even bars are one bar late from then on.

**4. A turn can go by a bar number that's no longer on show.**

- Input: room A for one bar at 60 bpm, with pile 4 and a knob of gap 4 on the kick's step 13, for the
  last of four. Pick the knob, go to bar 4 and press Play. Press Every bar, and the counter says Bar 1.
  Press Odd, still before step 13.
- Right: it's still bar 1, so the knob fires. README.md says that a turn that's set while it plays
  "goes by the bar number on show".
- Seen: the counter jumps to Bar 4, the knob is locked, and nothing sounds. The counter makes the same
  jump when it's stopped.

**5. A tempo slide that's interrupted is shown as saved, and isn't.**

- Input: on a phone, Keep Sock hop, and slide the tempo from 100 to 164. Have the touch canceled and
  not lifted, as when the system takes it over. Press Play and Stop, and reload.
- Right: the tempo is saved, or else taken back, as a canceled stroke in a lane is. README.md says
  that a change is saved at once, and that a song is marked Not saved when it isn't.
- Seen: it stays at 164, with no mark and no notice. After the reload it's 100.

### For the owner to decide

I tried each of these. All but the last are named in README.md, and look deliberate.

- **Should a download keep a fill in its fourth bar?** Take room A for one bar. Give the kick pile 8
  and gap 4 on step 1, and the snare pile 4 and gap 4 on step 9, for the last of four. The file is the
  song's bars 8 to 11, so the fill is in its first bar, and the notice doesn't say so. Looped beside
  other music, it lands in the wrong bar. With a route of A for 4 bars, case 1's file has it in bar 4.
- **Should links have a checksum?** One with a wrong symbol opens with no warning. Turns have brought
  capitals into links, so case 1's link in lower case opens with pile 5 and odd bars, in place of
  pile 4 and the last of four.
- **Should the page warn before it's left with a song that's Not saved?** With the storage full, I
  pressed New room in a listed song. It was marked Not saved, and a reload lost the room.
- **Is it all right that a crash loses the newest work?** I killed the browser 2 s after Keep, and the
  whole song was gone.
- **Is it all right that two tabs' saves can collide?** When they changed one song at the same instant,
  one change was lost without a notice, six times out of six. A person could hardly do that by hand.
- **Should a letter set the turn of the knob under the mouse?** Pick the kick's step 1, and rest the
  mouse on its knob at step 9. The story and the turn buttons are for step 9, but O changes step 1.
