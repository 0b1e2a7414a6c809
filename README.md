# Carpet Spark Drum Machine

This is a drum machine for people who think in swells of energy. Five drummers shuffle across carpet
in their socks, gather charge from its pile, and spark at any doorknob that they can afford. Each
spark is a hit. What's left is carried into the next bar, so one painted bar can take many bars to
repeat. The page synthesizes all of its sound, and has no server.

It's written in Stet. To start it, run this and open the address that it prints:

    stet run --watch

## A first loop

1. Open **Grooves**, and pick **Bare floors**.
2. In the Kick's lane, drag along the floor across the first four steps. The higher you drag, the
   thicker the carpet is, so go just above the floor, until each of the four says 2. The drummer now
   gathers 8 units of charge in every bar.
3. Point at the Kick's wall above step 5, where the ruler says 2. Move up or down until the outline
   says 12, and click. That hangs a doorknob with a gap of 12, which costs 12 units to reach.
4. Read the preview, under the lanes. It says "Repeats every 3 bars". In bar 1 the drummer has only
   8, and carries them on. In bar 2 there are 16, so the knob fires and 4 are left. In bar 3 there
   are just 12, so it fires again, and the lane is as empty as it began.
5. Press **Play**, or Space, to hear one silent bar and two with a kick.
6. Press **Download as WAV**, the downward arrow at the top right. The page says "Here's one whole
   loop, of 3 bars." and gives you carpet-spark.wav.

Your song is already in **My songs**, as "Untitled". Grooves has presets to start from, the dice make
a song up, and **?** opens the help, which lists the keys.

## Rules that always hold

1. Charge is counted in whole units, and all of it is stored, sparked or drained. A bar starts with
   exactly what the last one left, in any room.
2. A knob fires only when it's in its turn and its gap is paid for. Otherwise it takes no charge.
3. A repeat is reported only when the place in the route, the place in the knobs' turns and every
   lane's leftover charge all match. The song then plays the same for ever.
4. A download has each knob's hits only in its turn, counting from the file's own first bar.
5. Editing one room never changes another.
6. The page takes a song off your list only when you delete it, and changes it only when you change
   that very song.
7. Opening a song, a preset, a roll of the dice or a link never changes a song, or adds one to your
   list. Nor does scrolling, picking a knob, or putting two fingers on the lanes.
8. Old links and saves go on opening. A song whose knobs are all for every bar plays, links and
   downloads exactly as it did in a version of the page without turns.

## The other rules

### Carpet, knobs and wires

- A bar has 16 steps. In each, every drummer gathers the pile and then sparks. The wires act after
  that, all together, and a drummer carries at most 24 units on. The rest counts as drained, or else
  a lane that gathers more than it spends would never repeat.
- A pile is 0 to 8 units, and a gap 1 to 20. Drag a knob up or down to set its gap, and click it to
  take it away. It doesn't move sideways. A wider gap hits harder, opens the hat, and lowers the tom
  and the bell.
- The buttons under the lanes set a step's pile and gap exactly, beside the story of what happens
  there. Closing a gap to nothing takes the knob away. The two arrows go from knob to knob.
- To run a wire, drag from a socket to another lane, or add one in the list of wires. When its lane
  sparks, a charging wire adds new charge, and a draining wire takes no more than is there.
- A lane draws the charge as a swell, with a line at 24. The swell is steeper from 20 to 24, so that
  the line is above every knob, and flatter over it. Overflow, a draining wire and grounding have
  different marks, and a cross marks a knob that fires in none of the preview's bars.

### Turns

- A knob's **turn** is every bar, odd bars, even bars, the first of every four (1, 5, 9…) or the last
  of every four (4, 8, 12…). Bars are counted from bar 1, straight on through every stop and lap.
- Set it under the lanes, or in a lane with A, O, E, F or L. That's one change to undo. A new knob is
  for every bar, and a knob keeps its turn until it's taken away.
- Outside its turn a knob is **locked**. It's drawn as a padlock, the story says "locked", nothing
  sounds, and no wire acts for it.
- Any turn but every bar is shown on a tag under the knob. A click on the tag only picks the step,
  and a drag from it sets the gap.

### Rooms and the route

- A song has 1 to 8 **rooms**, A to H. Each is a bar with its own carpet, knobs and wires, and they
  share the tempo, the swing and the mutes. Big drop has three. The other presets, the dice and Bare
  floors are room A for one bar, and none of these has turns. Bare floors keeps your tempo and swing.
- The **route**, above the lanes, has 1 to 16 **stops**, each of which plays a room for 1 to 16 bars.
  A **lap** of the route is at most 64 bars, and then it starts again.
- Picking a stop goes to its first bar in the first lap. You can then set its bars, ground it, move
  it, or remove it unless it's alone. While the song plays, those controls stay with the stop that
  you picked, and name it. A room goes with its last stop, and the others keep their letters.
- A **grounded** stop drains all that every drummer holds, after the wires of its last step. What's
  over 24 there is still marked as overflow. The button says "Grounded" or "Not grounded", and on a
  phone "on" or "off".
- **New room** copies the shown room, turns and all, under the first free letter, in a stop after the
  present one. **Visit again** adds a stop for the shown room at the end. Both stops are one bar
  long, and not grounded.
- Each edit to the route is one change, and goes to that stop's first bar. A removal goes to the
  previous stop's, or else to bar 1. What would pass a limit is refused, with the reason.
- The lanes and wires show the present bar's room, and an edit holds for all of that room's stops.
  The list of wires starts over at each door, which closes a drop-down that's open in it.
- While you drag in a lane or pull a wire, the lanes stay in the room where you began. If the music
  leaves it, they and the ledger keep that room's last bar, and the drummers wait by the door.

### Playing and the repeat

- Bar 1 starts with no charge, and every later bar follows from it. So an edit makes the present bar
  what it would have been if the edit had always been there. What the drummers hold can jump, but
  what's heard is what the preview shows.
- The **preview** has every bar up to the repeat, 30 to a page. Click one to see it in the lanes and
  the ledger. If there's no repeat within 999 bars, it has those and says so, and the song plays on.
- A loop has to bring the turns round. So it's an even number of bars if any knob is for odd or even
  bars, and a multiple of four if any is for one bar in four, even if that knob never fires.
- Hits are sent to the speaker 1.5 s early, so a busy page doesn't upset the beat. After a longer
  freeze there's a gap, and the song picks up where it was.
- An edit changes the hits that are at least 150 ms away, and a new turn goes by the bar number on
  show, which goes back at each repeat. The first two [known limits](#known-limits) are exceptions.
- A muted lane still works its wires, and is left out of a download. Mutes aren't part of a song, so
  they stay on when you open another, until a reload.

### Downloads

A download is one whole loop, from the first bar inside the loop that starts both a lap and the turns,
so that a fill stays in its bar. The turns start at bars 1, 5, 9 and so on if any knob is for one bar
in four, and otherwise at odd bars if any is for odd or even bars. If the loop is over 64 bars, or
there's none, the file is as many whole laps from bar 1 as fit in 64.

### My songs

- The list has each song's name and tempo, newest first by when it joined, and marks the open one.
  Picking one opens it at bar 1. A change goes to the browser's storage at once.
- A preset, the dice, Bare floors, a link and a first visit each show a song that's **not kept** yet.
  It survives a reload, and joins the list at its first change, or when you press **Keep**.
  **Keep a copy** adds a copy of a listed song, and opens it.
- A new song is named after its preset or its original, or else "Surprise", "Untitled" or "Shared
  groove". If that's taken, it gets the lowest free number from 2. So a copy of "Verse 2" is
  "Verse 2 2", and the number may take a name past 40 characters.
- **Rename** trims the name, and takes 1 to 40 characters, counting an emoji as one. Two songs may
  have the same name. **Delete** asks first, and a tab that has the song open shows it as not kept.
- The plain address opens the listed song that was last opened or changed, or else the newest. A
  reload keeps the tab's own song, and Back from a link shows the one that the tab had before.
- All tabs show the same list, and two tabs on one song follow each other.
- If the browser refuses a save, the page says so, and the list stays as it was. A listed song is
  marked **Not saved** until a later change gets through.
- If a saved song can't be read, the page says so at each visit, and leaves its text where it is.

### Undo and Redo

- They step through this tab's last 200 changes and openings, but not renaming or deleting. Undoing a
  song's first change leaves it on the list, and a deleted one is shown as not kept.
- When another tab changes a song, this one can no longer undo its own changes to that song. Its
  other steps stay.
- While the song is stopped, a step that changes another room, or brings one back, goes to that
  room's first bar. Any other step stays at the same bar number.

### Links and saves, old and new

- **Copy a link** gives an address that holds the whole song, but not its name.
- Each saved song is in the browser's local storage, under a key of its own that begins with
  `songs/`. Nearly 20,000 songs of one room fit, or about 3,000 of eight, with or without turns.
- A link or save from before rooms opens as room A for one bar, and one from before turns has every
  knob for every bar. Such a song is still written just as it was then. A tab that runs an older page
  says that it can't read a song with rooms or turns that it doesn't know, and leaves it alone.
- The single song that the oldest page kept, under the key `song`, becomes "My song", once. What a
  tab that still runs that page saves there afterwards isn't taken in.

### Mouse and touch

- Only the left button, without Ctrl, edits a lane. A press on a knob or its tag becomes a drag once
  it has slipped about a seventh of a knob's width, which is from 2 pixels in a small window to 5 on
  a tablet.
- A finger that scrolls takes back what it did on landing, in a lane or on a slider. One that sets
  off from a knob drags it and doesn't scroll, but one that goes up or down from a tag does.
- Once a finger has moved the page, a touch only stops it or moves it again, until the page has been
  still for 0.4 s.
- Pinch the lanes to zoom. A second finger takes back what the first one did, if either is on the
  lanes, their names or the sockets. Nothing is then edited, even by a key, until all have lifted.
- For 0.4 s after a press closes a list, menu, dialog or notice, another within 40 pixels of it does
  nothing, so a double click only opens a song. After a pick from a drop-down, that holds anywhere.
- The step's buttons, the route's and the wires' stay where they are when they're pressed, so a
  second tap does the same again, or nothing. To that end the story grows upwards, a long route goes
  under its buttons, and the page scrolls to keep the wires in place.

## Known limits

- A turn that's set just before the loop ends can make the bar play twice.
- After an edit has shortened the loop, a new turn can go by the old bar number, and the counter
  jumps back to that.
- In a wire's drop-downs, the arrow keys turn the wire round when one end passes the other.
- A letter sets the turn of the picked knob, even while the story is of another under the mouse.
- On a tablet, a drag of 3 or 4 pixels is still a click, so it takes the knob away.
- A pinch may not zoom if it begins on a knob, or after the first finger has dragged along a floor.
- A link that's opened in the same tab doesn't go back to bar 1.
- Links have no checksum. One that's cut short is refused, but one with a wrong symbol, or with its
  capitals changed, may open as a different song with no warning.
- Nothing warns you before you leave a song that's Not saved, or download one with muted lanes.
- A browser that's killed can lose its last minute of saves, and with them a song that was just kept.
- If two tabs save one song within a few milliseconds, the later one wins, with no notice.
- The picture lags by about 60 ms a move while the heaviest song is painted.
- Stet's pages are experimental, and this one has been tried only in Chromium, with emulated touch.
  No real phone or sound card was used, and nobody has judged the sound by ear.

## What's proved

These hold for every song and every list. The claims are in the named files of site/src.

- **Charge** (charge, bar, forecast). Rules 1 and 2 hold at every step. A knob that's in its turn and
  paid for does fire, and costs just its gap, and nothing sounds without a knob. Carpet, wires, the
  limit of 24 and grounding move exactly what's said above.
- **The repeat** (forecast). Rule 3 holds, and the first repeat within 999 bars is the one reported.
  The knobs that are found never to fire are just those that fire in none of the preview's bars.
- **The route** (route). It stays within its limits, and each bar is played in its stop's room.
  Changing a room changes no other. An edit to the route does just what it names, or else is refused
  for a limit and changes nothing.
- **My songs** (desk, shelf, history, app), as the tab last read the list. Showing a song writes
  nothing to it. A finished change is saved unless the browser refuses it. A change, Keep, Undo,
  Redo, Rename and Delete each touch only their own song, and only Delete removes one, after a yes.
  Undo can't erase another tab's change once this tab has taken that in.
- **Strokes** (gesture). Painting changes only its lane's carpet, and dragging a knob only its gap. A
  click on a knob takes just that away, and a click on its tag changes nothing.
- **Downloads and links** (recording, song_code). The bars for a download are chosen as said above,
  and keep rule 4. Every song reads back from its link or save as it was written, and no damaged one
  can crash the code that reads its music.

Apart from that last one, the claims say what happens when an action finishes, and not that it always
does. A limit that isn't proved, such as the cap of 8 wires, is checked as the page runs.

## What's only tested

- All that joins those rules to the page is only tested: what's drawn, which bar comes next, what a
  press lands on and whether it counts, when a stroke has ended, which room an edit goes to, which
  song Delete asks about, and what each button and key does.
- So are reading the list, naming a new song, and that Keep, Undo, Redo, Rename and Delete do save.
  Random sessions in several tabs check that no song is lost, and that looking saves nothing.
- So are the drums' sounds, when they're played, mixing a WAV file, and refusing a link that's cut
  short. Two old links and their downloads are compared with an earlier version's, byte for byte.
- The scripts in test/ drive the built page on the real clock. They compare what comes out of Web
  Audio with the WAV file, sample for sample, and check that neither the largest song nor a full
  list breaks the beat. They also try a pinch, a gliding page and the mouse's other buttons.

## Working on it

    stet prove          # proves the claims
    stet test           # runs the tests, some of them in Chromium
    stet test --scripts # also drives the built page, which needs node and Chromium
    stet release        # writes the site to site/dist

Each .stet file in site/src begins by saying what it's for. These are good places to start:

| To follow | Read, in this order |
|-|-|
| what a song is | room, route, song |
| how its bars are worked out | charge, bar, forecast |
| how it's saved | studio, desk, shelf, song_code |
| how it's played and shown | player, playhead, scene |
| a touch, from landing to lifting | presses, drags, gesture |

The page uses the starter's look, icons, the dialog, menus, toasts, tooltips, shortcuts and
extra/data_table. It leaves these of Stet's parts:

- The keys inside a lane bypass widgets/shortcuts, since they belong to the lane that has the focus,
  and its sheet would list every digit and arrow as a command.
- extra/undo can only forget all of its steps, and another tab's change should end just one song's.
- My songs isn't an extra/data_table. Its order is fixed, each row is a button, and the form for a
  new name opens inside the row.
- The route isn't extra/sortable, which follows each row by an id, since two stops can be just alike.
  Nor is it widgets/tabs, since picking the present stop has to go back to its first bar.
- A turn is five buttons, since a drop-down's arrow keys would make a change of each turn on the way.
- Songs aren't in `storage.records`, which saves a moment after a change. The page has to know at
  once whether a song has joined the list.
