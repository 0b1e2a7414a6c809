# Carpet Spark Drum Machine

Five drummers shuffle across carpet in their socks. Each gathers charge from the pile, and sparks
at any doorknob that it can afford. What's left is carried into the next bar, so one painted bar
becomes a groove that takes many bars to come round. A song can walk them through several rooms, to
save up charge in one and spend it in the next. The page synthesizes all of its sound.

It's written in Stet, whose pages are experimental. It has been tried only in Chromium.

    stet run --watch    # serves the page, and prints its address
    stet prove          # proves the claims
    stet test           # runs the tests, some of them in Chromium
    stet test --scripts # also listens to the built page, which needs node and Chromium
    stet release        # writes the site to site/dist

## How to use it

- Press **Play**, or Space. **Grooves** has songs to start from, and the dice make one up.
- **Drag along a floor** to paint carpet. The higher you drag, the thicker it is.
- **Click a wall** to hang a doorknob. Drag it up or down to set its gap, and click it to take it
  away. A wider gap costs more and hits harder. It also opens the hat, and lowers the tom and the
  bell.
- Set a knob's **turn** under the lanes, beside the step's pile and gap, or in a lane with A, O, E, F
  or L: all bars, odd, even, and the first or last of four. The two arrows there go from knob to knob
  without changing any.
- **Pinch** the lanes to zoom. Two fingers never change the song.
- **Drag from a socket** to another lane to run a wire, or add one in the list of wires.
- The **route**, above the lanes, has the song's stops. Pick one to go there and change it.
  **New room** and **Visit again** add one.
- The **preview** shows each bar up to the repeat. Click one to see it in the lanes and the ledger.
- **My songs** lists the songs that are saved in this browser, to open, rename or delete.
- You can copy a song as a link, or download it as a WAV file. Press **?** for the keys.

## The rules

1. Charge is counted in whole units, and all of it is stored, sparked or drained.
2. A knob fires only when its gap is paid for.
3. A repeat is reported only when the place in the route, the place in the knobs' turns and every
   lane's leftover charge match. It then plays the same for ever, rooms and all.
4. Two fingers on the lanes never change a song.
5. A song leaves your list only when you delete it, and changes only when you change that very song.
6. Looking at a preset, a roll of the dice or a link never adds to your list.
7. In any room, a bar starts with exactly what the last one left, and all that grounding takes is
   counted as drained.
8. Editing one room never changes another.
9. A locked knob never fires, and takes no charge.
10. A song whose knobs are all for every bar plays, links and downloads exactly as it did before
    there were turns.
11. Opening a song, scrolling the page and picking a knob never change a song, or add one to your list.
12. A download has each knob's hits only in its turn, counting from the file's own first bar.

The brief leaves these open, so they're this page's choices.

- In each step, every drummer gathers and then sparks. The wires act after that, all together.
- A charging wire adds new charge, as carpet does. A draining wire takes no more than is there.
- A drummer carries at most 24 units to the next step, and the rest counts as drained. Otherwise a
  lane that gathers more than it spends would never repeat.
- Bar 1 starts with no charge, and every later bar follows from it. So an edit made while it plays
  changes the present bar to what it would have been, had the edit always been there. What the
  drummers hold can jump, but what's heard is what the preview shows.
- Hits are sent to Web Audio 1.5 s early, so a busy page doesn't upset the beat. After a longer
  freeze there's a gap, and the song picks up where it was. An edit changes every hit that's at least
  150 ms away.
- The picture lags while the heaviest song is painted, by about 60 ms a move.
- A knob that's dragged sideways stays where it is.
- A tap that slips 3 pixels is a drag. A gap that's off by one is less harm than a knob that vanishes.
- A second finger takes back what the first one did, if either is on the lanes, their names or the
  sockets. Nothing is then edited, even by a key, until all fingers have lifted. The pinch may not
  zoom if it begins on a knob, or if the first finger has already dragged along a floor.
- The preview looks 999 bars ahead. If there's no repeat by then, it says so, and the song plays on.
- A muted lane still works its wires. It's left out of a download.

## Stray presses

- For 0.4 s after a click or tap closes a list, menu, dialog or notice, another press within 40 pixels
  of it does nothing. So a double click only opens a song. After a pick from a drop-down that holds
  anywhere, since the browser doesn't say where the pick was.
- Once a finger has moved the page, a touch does nothing but stop it or move it again, until the
  page has been still for 0.4 s.
- A finger that scrolls takes back what it did on landing, in a lane or on a slider. One that sets off
  from a knob drags it, and doesn't scroll.
- One tap does one thing. The step's buttons, the route's and the wires' stay where they are when
  they're pressed, so a tap in the same place does the same again, or nothing. To that end the story
  grows upwards, a long route goes under its buttons, and the page scrolls to keep the wires in place.

## Rooms and the route

- A song has 1 to 8 **rooms**, A to H. Each is a bar with its own carpet, knobs and wires. Tempo,
  swing and mutes are shared.
- The **route** has 1 to 16 **stops**, each a room that's played for 1 to 16 bars. A lap is at most
  64 bars, and then it starts again. Charge is carried through every door.
- A **grounded** stop drains all that every drummer holds, after the wires of its last step.
- Picking a stop goes to its first bar in the first lap. **New room** copies the shown room under the
  first free letter, in a stop after the present one. **Visit again** adds a stop for the shown room
  at the end. Both are one bar, not grounded.
- A stop can be given more or fewer bars, grounded, moved, and removed unless it's alone. A room goes
  with its last stop, and the others keep their letters. The button for grounding says "Not grounded"
  or "Grounded", and on a phone "off" or "on".
- Each edit to the route is one change. It goes to that stop's first bar, or after a removal to the
  previous stop's, or else bar 1. What would pass a limit is refused, with the reason.
- The lanes and wires show the present bar's room, and an edit holds for all of that room's stops.
  During a drag they stay in the room where it began, while the music goes on.
- When stopped, an Undo or Redo in another room goes to that room's first bar.
- A download is one whole loop, from the first bar inside the loop that starts both a lap and the
  turns. If the loop is over 64 bars, or there's none, it's as many whole laps from bar 1 as fit in 64.
- Old links and saves, the first four presets, the dice and Bare floors are room A for one bar.
- A lane draws the limit of 24, and has different marks for overflow, a draining wire and grounding.
  It also marks a knob that fires in none of the preview's bars.

The ticket for rooms leaves these open.

- While it plays, a stop's controls stay with the stop that was last picked, and name it. Otherwise
  the stop could change just as you pressed Remove. New room goes by the present stop.
- In a grounded step, what's over 24 is still marked as overflow, and grounding takes the rest.
- An Undo or Redo that brings a room back goes to that room. One of any other edit to the route, of
  the tempo or of an opening stays at the same bar number.
- A drag is a stroke in a lane, or a wire that's pulled from a socket. Once the music has left its
  room, the lanes and the ledger keep that room's last bar, and the drummers wait by the door.
- The list of wires starts over at each door, which closes a drop-down that's open in it.
- The preview's bars are all of those up to the repeat, or 999, and not just the 30 on its page.
- A swell is drawn steeper from 20 to 24, so that the limit's line is above every knob, and flatter
  over 24, so that it fits the lane.

## Turns

- Each knob has a **turn**: every bar, odd bars, even bars, the first of every four (1, 5, 9…) or the
  last of every four (4, 8, 12…). Bars are counted from bar 1, straight on through every stop and lap.
- Outside its turn a knob is **locked**. The drummer walks past, nothing sounds, and no wire acts for
  it. In its turn it fires if its gap is paid for.
- Setting a turn is one change. A new knob is for every bar, changing its gap keeps its turn, and New
  room copies it.
- A knob that isn't for every bar shows its turn. While it's locked it looks so, and the step's story
  says "locked".
- Links and saves keep turns. In old ones, the presets and the dice, every knob is for every bar.
- The turns start at bars 1, 5, 9 and so on if any knob is for one bar in four, and else at odd bars
  if any is for odd or even bars. A download begins at one of those, so a fill stays in its bar.

The ticket for turns leaves these open.

- A loop has to bring the turns round too. So it's an even number of bars if any knob is for odd or
  even bars, and a multiple of four if any is for one bar in four, even if that knob never fires.
- A turn that's set while it plays goes by the bar number on show, which goes back at each repeat.
- A locked knob is drawn as a padlock. A turn is a tag under the knob, and a click on the tag picks
  the step and changes nothing. It may slip as far as a click on the knob. A longer drag sets the gap,
  but a finger that goes on up or down from a tag scrolls the page.
- A knob whose gap is closed to nothing is taken away, and its turn goes with it.

## My songs

- The list has each song's name and tempo, newest first by when it joined, and marks the open one.
  Picking one opens it at bar 1. A change is saved at once, to the open song alone.
- A preset, the dice, Bare floors, a link and a first visit each show a song that's **not kept** yet.
  It survives a reload, and joins the list at its first change, or when you press **Keep**.
  **Keep a copy** adds a copy of a listed song, and opens it.
- A new song is named after its preset or its original, or else "Surprise", "Untitled" or "Shared
  groove". If that's taken, it gets the lowest free number from 2. So a copy of "Verse 2" is
  "Verse 2 2", and the number may take a name past 40 characters. Links don't carry names.
- **Rename** trims the name, and takes 1 to 40 characters, counting an emoji as one. Two songs may be
  given the same name.
- **Delete** asks first. A tab that has the song open goes on showing it, as not kept.
- The plain address opens the listed song that was last opened or changed, or else the newest. A
  reload keeps the tab's own song, and Back from a link shows the one that the tab had before.
- Undo and Redo step through this tab's last 200 changes and openings, but not renaming or
  deleting. Undoing a song's first change leaves it on the list, and a deleted one is shown as not
  kept.
- All tabs show the same list, and two tabs on one song follow each other. When another tab changes
  a song, this one can no longer undo its own changes to that song. Its other steps stay.
- If a saved song can't be read, the page says so at each visit, and leaves its text where it is.
- If the browser refuses a save, the page says so, and the list stays as it was. A listed song is
  marked **Not saved** until a later change gets through.

Each song is in the browser's local storage, under a key of its own that begins with `songs/`. There's
room for nearly 20,000 of one room, or about 3,000 of eight. A browser that's killed can lose its last minute of saves. The song that an
earlier version of the page kept under `song` becomes "My song", once. What a tab that still runs
that version saves there afterwards isn't taken in.

A song that's room A for one bar, with no turns, is saved and linked just as it was before there were
rooms. Turns take no extra space. A tab that still runs a page from before rooms, or from before
turns, says that it can't read a song that has them, and leaves it alone.

## What's proved

These hold for every song and every list. The claims are in site/src, in the files that are named.

**Charge** (charge.stet, bar.stet, forecast.stet)

- In every step and every bar, what a lane carries in, gathers and gets by wire equals what it
  stores, sparks and has drained. Each step and each bar starts with just what the last one left, in
  any room.
- A drummer gathers exactly the pile.
- A knob fires exactly when it's in its turn and its drummer can pay, and costs exactly its gap. The
  turn goes by the bar's number in the song, in any room or lap.
- A locked knob never fires and takes no charge. Every drummer's step goes just as it would if that
  knob weren't there, wires and all.
- A wire acts on just the steps where its own lane sparks. A charging wire then brings exactly its
  amount, and a draining wire takes its amount, or all that's there. Nothing else is drained, except
  what's left over 24 units, and by grounding.
- Grounding acts on just the last step of a grounded stop's last bar, after the wires. It leaves
  every lane empty, and all that it takes is counted as drained.

**The repeat** (forecast.stet)

- A reported repeat has the same place in the route and in the turns, and the same leftover charge in
  every lane. From then on, bars that are one loop apart have the same room, the same locks and the
  same figures at every step. If there's such a repeat within 999 bars, the first one is reported.
- A repeat waits for the turns to come round only if some knob needs it to. So they never delay it in
  a song whose knobs are all for every bar (route.stet).
- Going round the loop gives the same charges as playing straight on from bar 1, and every step of
  every bar keeps the rules above.
- The knobs that are found never to fire are just those that fire in none of the preview's bars.

Those proofs give the figures for a bar, once its number is known. Which bar is shown or played next,
as after an edit, is only tested. So is turning the figures into a picture and a sound.

**Rooms and the route** (route.stet)

- Every route has 1 to 16 stops and at most 64 bars. Every stop has a room, and every room a stop.
- Each bar is played in the room of the stop that it falls in.
- Changing what's in one room changes no other room, and no stop. That your edit goes to the room
  that's shown, or the one where a drag began, is only tested.
- An edit to the route makes just the change that it names, and alters no room that stays. A new room
  is an exact copy, under the first free letter. An edit is refused exactly when it would pass a
  limit, remove the only stop or move one off an end, and then it changes nothing. The reason that's
  given, which edit each button makes, and the bar that the page then goes to, are only tested.

**My songs** (desk.stet, shelf.stet, history.stet, app.stet)

These are about the list as the tab last read it. Reading it, keeping each song under a key of its
own, and what each button does are only tested. So is that Keep, Undo, Redo, Rename and Delete do save
when there's room.

- Showing a song writes nothing to the list.
- A change to a listed song changes only that song's music. A change to any other adds one song, as
  Keep does, and touches none that's there.
- A finished change is saved unless the browser refuses it. A stroke or a slide isn't saved while it's
  under way, and noticing that it has ended is only tested.
- Undo and Redo add no song, and remove none. A step within one song changes only that song's music,
  to a version from its own history. A step to another song changes nothing on the list.
- Once this tab has taken in another tab's change to a song, Undo and Redo can't erase that change.
- Rename changes one name and nothing else, and Delete removes one song and no other. No song is
  deleted without a yes to a question. That the question names the right song is only tested.
- Each of those writes only its own song's key, apart from the old page's copy of "My song", which
  goes with it. What's written reads back as it was.
- A new song gets none of the names that were found to be taken (song_name.stet). Finding those, and
  that its number is the lowest, are only tested.

**Painting and knobs** (gesture.stet)

- Painting changes nothing but its own lane's carpet.
- Dragging a knob changes nothing but its gap, and never takes it away. A knob that you hang by
  pressing the wall is for every bar.
- A click on a knob takes it away, and changes nothing else.
- A press that slips by more than about a seventh of a knob's width is a drag, and no longer a click.
  That's from 2 pixels in a small window to 5 on a tablet. Until then, a press on a knob or its tag
  is still a click.
- A click on a knob's tag changes nothing.

Turning pixels into a place in a lane, what a press lands on apart from a tag, the pile or gap that a
drag sets, and what the keys and buttons do to a turn, are only tested.

**Downloads, links and saves**

- The bars chosen for a download are one whole loop if that's 64 bars or fewer, from the first bar
  inside it that starts both a lap and the turns. Otherwise they're as many whole laps from bar 1 as
  fit in 64 (recording.stet).
- In those bars a knob fires only in its turn, counting from the first of them. Mixing them into a
  file is only tested.
- In a link or a save, a step's pile and gap are written as they were before turns, unless its knob
  isn't for every bar (song_code.stet).
- Every song reads back from its link or save just as it was written, and no damaged one can crash
  the code that reads its music (song_code.stet). Refusing one that's cut short is only tested.
  There's no checksum, so one with a mistyped symbol may open as a slightly different song.

Apart from that last one, the claims say what happens when an action finishes, and not that it always
does. A limit that the compiler can't prove, such as the cap of 8 wires, is checked as the page runs.

## What's only tested

- All that the page draws and does: painting, touch, keys, undo, saving, links, and the figures in
  the lanes, the preview and the ledger. Random sessions of links, presets, the dice, changes, Undo,
  Back, reloads and two tabs check that no song is lost, and that looking at one saves nothing.
- That three tabs lose no song and erase none of each other's work, over generated moves in which
  the storage fills up. If two tabs save the same song within a few milliseconds, the later one wins.
- That a full list, of nearly 20,000 songs, doesn't break the beat (test/full_list.mjs).
- That two fingers change nothing, over generated sessions of touches, and that they zoom the built
  page (test/pinch.mjs). The touches are Chromium's emulated ones, and no real phone was tried.
- That stray presses do nothing, over each way of closing a list, menu or dialog, and a finger that
  scrolls from or stops on a slider, a button or a lane. test/flick.mjs taps the built page as it
  glides. No test can press inside a drop-down's own list, so a key picks from it.
- That the buttons stay where they are as they're pressed, on six screens from 320 to 1,920 pixels wide.
- Which hits sound and when, including after an edit, a mute, a new tempo or a jump to another bar.
- That whole links and downloads are as they were before turns. Sock hop's and Big drop's are
  compared with the earlier program's, byte for byte.
- The drums' levels and pitches, and the WAV file's header, timing, swing and limiter.
- What comes out of Web Audio. test/sound.mjs records the built page in Chromium, on the real clock.
  One song has to match its WAV file sample for sample. Another has to keep its beat to the
  millisecond while carpet is painted, the page freezes or the audio device pauses. The script also
  checks Mute and Stop, and that the sparks are drawn as they're heard.
- That a song of two rooms matches its WAV file while a stroke goes on through the door
  (test/rooms.mjs).
- That no button at the top of the page holds it up for long enough to break the beat, even with the
  largest download or the largest route, and nor does setting a turn (test/heavy.mjs).

The recording is made in a headless browser, before the sound is converted to the card's own rate.
No test has a real sound card, and nobody has yet judged the sound by ear.

## Stet's parts

The page uses the starter's look, icons, the dialog, menus, toasts, tooltips, shortcuts and
extra/data_table. It leaves these:

- The keys inside a lane bypass widgets/shortcuts, since they belong to the lane that has the focus,
  and its sheet would list every digit and arrow as a command of its own.
- extra/undo can only forget all of its steps, and another tab's change should end just those in
  one song.
- My songs is a plain list and not an extra/data_table. Its order is fixed, each row is a button, and
  the form for a new name opens inside the row.
- The route isn't an extra/sortable list, which follows each row by an id. Two stops can be just
  alike, and the ticket moves one by a single place, which two buttons do by any device.
- Nor is it widgets/tabs. The present stop moves by itself as the song plays, and picking that same
  stop has to go back to its first bar.
- A turn is five buttons in the look's segmented group, and not a drop-down, whose arrow keys would
  make a change of each turn on the way.
- Songs aren't in `storage.records`, which reaches the disk a moment after a change. The page has to
  know at once whether a song has joined the list.
