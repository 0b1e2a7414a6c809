# Reviews

Since these were written, the first review's bugs 1 and 5 and its question about a fill have been dealt
with, and so have the second's bugs 1 to 3. The rest stand.

## 2027-01-08, after turns (e6a1774)

I drove the built page in Chromium, by mouse, keys and emulated touch, from 320 to 1,920 pixels wide.
No real phone or sound card was used.

These went right:

- 150 random songs with rooms, wires, grounding and turns, against a separate model. The repeat
  agreed, and so did the ledger, the preview's hits and each knob's look, in 14 bars of each.
- The hits sent to Web Audio over 26 bars of two rooms with turns, and bars 999 to 1,005 of a song
  with no repeat.
- The downloads of the ticket's cases 1 and 4, of a loop of 68 bars, and of the largest song (2 s).
- The ticket's case 6, a turn set twice, Undo after the dice, and Delete, a reload and then Keep.
- Two tabs on one song, a full storage, a damaged save, a link cut short, a refused edit to the route,
  a pinch that begins on a tag, and shortcuts typed into a name or a dialog.

### Bugs, worst first

None of them loses a saved song. Steps count from 1, and lanes that aren't named are bare.

**1. A click on a knob's tag can change its gap.**

- Input: open a link whose kick has pile 3 and a knob of gap 8 on step 5, for even bars. Press on the
  tag, slip 1 pixel down, and let go, in a window 1,024 wide. At 1,280, or by touch at 390, slip 2.
- Right: the step is picked, and that's all. README.md says that a click on the tag "changes nothing",
  and the help offers it as the way to pick a knob without changing it. The same slip on the knob
  itself still counts as a click.
- Seen: the gap becomes 7, or 9 for a slip upwards. That's saved with no notice, so a link that was
  only being looked at joins My songs.

**2. On a tablet, a small drag takes the knob away.**

- Input: the same song, on a touch screen 768 wide. Touch the knob, move 3 or 4 pixels up, and lift.
- Right: the knob stays. README.md says "A tap that slips 3 pixels is a drag", so that it won't vanish.
- Seen: the knob is removed, with its turn, and that's saved. It takes 5 pixels to make a drag.

**3. A turn that's set just before the loop ends makes the bar play twice.**

- Input: room A for one bar at 60 bpm, with pile 4 and a knob of gap 4 on the kick's step 1. Pick the
  knob, press Play, and press Even about 0.3 s before the first bar ends.
- Right: bar 2 comes next, and the kick sounds at 4 s and 12 s. The preview now has bar 2 after bar 1,
  and README.md says that a turn goes by the bar on show, and that an edit changes every hit that's at
  least 150 ms away. Pressing it 0.7 s before the end does give that.
- Seen: the counter goes Bar 1, Bar 1, Bar 2. The kick is silent at 4 s and sounds at 8 s, so the
  even bars are one bar late from then on.

**4. A turn can go by a bar number that's no longer on show.**

- Input: room A for one bar at 60 bpm, with pile 4 and a knob of gap 4 on the kick's step 13, for the
  last of four. Pick the knob, go to bar 4 and press Play. Press Every bar, and the counter says Bar 1.
  Press Odd, still before step 13.
- Right: it's still bar 1, so the knob fires. README.md says that a turn that's set while it plays
  "goes by the bar number on show".
- Seen: the counter jumps to Bar 4, the knob is locked, and nothing sounds. The counter makes the same
  jump when it's stopped.

**5. A tempo slide that's interrupted is shown as saved, and isn't.**

- Input: on a phone, Keep Sock hop, and slide the tempo from 100 to 164. Have the touch canceled and
  not lifted, as when the system takes it over. Press Play and Stop, and reload.
- Right: the tempo is saved, or else taken back, as a canceled stroke in a lane is. README.md says
  that a change is saved at once, and that a song is marked Not saved when it isn't.
- Seen: it stays at 164, with no mark and no notice. After the reload it's 100.

### For the owner to decide

I tried each of these. All but the last are named in README.md, and look deliberate.

- **Should a download keep a fill in its fourth bar?** Take room A for one bar. Give the kick pile 8
  and gap 4 on step 1, and the snare pile 4 and gap 4 on step 9, for the last of four. The file is the
  song's bars 8 to 11, so the fill is in its first bar, and the notice doesn't say so. Looped beside
  other music, it lands in the wrong bar. With a route of A for 4 bars, case 1's file has it in bar 4.
- **Should links have a checksum?** One with a wrong symbol opens with no warning. Turns have brought
  capitals into links, so case 1's link in lower case opens with pile 5 and odd bars, in place of
  pile 4 and the last of four.
- **Should the page warn before it's left with a song that's Not saved?** With the storage full, I
  pressed New room in a listed song. It was marked Not saved, and a reload lost the room.
- **Is it all right that a crash loses the newest work?** I killed the browser 2 s after Keep, and the
  whole song was gone.
- **Is it all right that two tabs' saves can collide?** When they changed one song at the same instant,
  one change was lost without a notice, six times out of six. A person could hardly do that by hand.
- **Should a letter set the turn of the knob under the mouse?** Pick the kick's step 1, and rest the
  mouse on its knob at step 9. The story and the turn buttons are for step 9, but O changes step 1.

## 2027-01-08, a second look (3900552)

The code is as it was for the review above, so its five bugs stand, and I didn't try them again. I
looked at what a press lands on once the page has moved, at the keyboard, at leaving the page and
coming back, and at the list. I drove the built page in Chromium. Touch was emulated, and nothing was
heard by ear.

These went right:

- About 2,300 random moves in two tabs on one song, with keys, Undo and the other tab's edits in the
  middle of strokes and pulled wires. Nothing panicked, and the tabs agreed on the route and the repeat.
- The beat sent to Web Audio, through edits to the route, Undo, jumps, a tempo slide, a download and a
  minute in a hidden window. No hit was late, doubled or missing.
- Back from another site, both while playing and after a second tab had changed the song. Also a frozen
  tab, and a browser with its storage turned off.
- A list of 300 songs on a phone, names of emoji, markup and Hebrew, a song that's deleted elsewhere
  while it's being renamed or asked about, and a double tap on Delete's yes.
- Space after each of 16 controls, and a click outside the Grooves menu or My songs.

### Bugs, worst first

Each changes a song in a way that wasn't asked for, and saves it with no notice. Undo is the only way
back, and a reload ends that. Steps count from 1, and lanes that aren't named are bare.

**1. A double click on a song in My songs changes that song.**

- Input: in a window of 1,920 by 970, Keep Sock hop, and then Shag disco. Open My songs, and
  double-click the name Sock hop. The clicks may be 40, 100 or 200 ms apart.
- Right: it opens as it was saved. README.md's rule 5 says that a song "changes only when you change
  that very song".
- Seen: the list closes, and the second click lands on the lane behind it. The hat's pile on step 6
  goes from 4 to 0, and the loop from 12 bars to 84. It's still so after a reload. At 1,280 by 720, the
  hat gains a knob of gap 14 there.
- A double click on Slow storm or Big drop in Grooves, at 1,280 by 720, also lands on a lane. The preset
  is changed and joins My songs, against rule 6.

**2. A tap that stops the page scrolling changes the song.**

- Input: a first visit, on a touch screen of 390 by 740. Flick upwards from the snare's lane. While the
  page is still gliding, 100 to 300 ms later, tap the middle of the screen to stop it.
- Right: the page stops, and that's all. The browser itself makes no click of that tap, and by rule 6,
  looking at a preset never adds to the list. The flick alone changes nothing.
- Seen: five tries out of five edited whatever was passing under the finger, and put Sock hop in My
  songs. One took away the hat's knob on step 9, one hung a knob of gap 20, and three repainted carpet.

**3. Pressing Next knob twice changes the first knob.**

- Input: open a link whose kick has pile 4 and a knob of gap 4 on step 1, for even bars, and another
  knob on step 5. On a touch screen of 390 by 740, with no step picked yet, tap the right arrow under
  the lanes twice, in the same place.
- Right: the second knob is picked. README.md says that the arrows "go from knob to knob without
  changing any".
- Seen: the first tap moves the arrows 80 pixels up, and puts Every bar under the finger. So the knob
  loses its turn, and the link joins My songs. It's the same at 360 and 412 wide. At 768, 844 and 1,024,
  the second tap is on Pile down, and the pile becomes 3. A mouse does that too at 1,024, but not at 1,280.
- Other buttons also move under a finger. On a first visit at 390 by 740, one tap on the snare's carpet
  at step 2 also presses Next knob, so the story and its buttons are for step 5. In Sock hop at 768 by
  1,024, the third tap on Visit again is on New room, and the second on the first wire's scissors is on
  Add a wire.

**4. Moving one end of a wire by the arrow keys moves its other end too.**

- Input: press Add a wire, which gives "Kick charges Snare". With the focus on its first drop-down, and
  that closed, press Down twice to reach Hat.
- Right: "Hat charges Snare". Only the source was chosen, and wiring.tests has it that "moving one end
  of a wire leaves the other where it was".
- Seen: "Hat charges Kick". The wire turned round as the choice passed Snare, and stayed so.

### For the owner to decide

I tried each of these. README.md doesn't rule any of them out.

- **Should a link always open at bar 1?** Pick Big drop's third stop, and then go to a link in the same
  tab, whose route is A for 8 bars and B for 8. It opens at bar 13, in room B. A preset, or a song from
  the list, opens at bar 1.
- **Should a download say that lanes are muted?** Mutes stay on when another song is opened. I muted all
  five in Big drop, opened Sock hop and downloaded it. The file was silent, and the notice said only
  "Here's one whole loop, of 12 bars."
