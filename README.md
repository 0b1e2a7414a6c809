# Carpet Spark Drum Machine

Five drummers shuffle across carpet in their socks. Each gathers charge from the pile, and sparks
at any doorknob that it can afford. What's left is carried into the next bar, so one painted bar
becomes a groove that takes many bars to come round. The page synthesizes all of its sound.

It's written in Stet, whose pages are experimental. It has been tried only in Chromium.

    stet run --watch    # serves the page, and prints its address
    stet prove          # proves the claims
    stet test           # runs the tests, some of them in Chromium
    stet release        # writes the site to site/dist

## How to use it

- Press **Play**, or Space. **Grooves** has songs to start from, and the dice make one up.
- **Drag along a floor** to paint carpet. The higher you drag, the thicker it is.
- **Click a wall** to hang a doorknob. Drag it to set its gap, and click it to take it away. A
  wider gap costs more and hits harder. It also opens the hat, and lowers the tom and the bell.
- **Drag from a socket** to another lane to run a wire, or add one in the list of wires.
- The **preview** shows each bar up to the repeat. Click one to see it in the lanes and the ledger.
- The song is saved in the browser. You can copy it as a link, or download one loop as a WAV file.
  A loop of over 32 bars is cut short there. Press **?** for the keys.

## The rules

1. Charge is counted in whole units, and all of it is stored, sparked or drained.
2. A knob fires only when its gap is paid for.
3. A repeat is reported only when every lane's leftover charge matches too.

The brief leaves these open, so they're this page's choices.

- In each step, every drummer gathers and then sparks. The wires act after that, all together.
- A charging wire adds new charge, as carpet does. A draining wire takes no more than is there.
- A drummer carries at most 24 units to the next step, and the rest counts as drained. Otherwise a
  lane that gathers more than it spends would never repeat.
- Bar 1 starts with no charge, and every later bar follows from it. So an edit made while it plays
  changes the present bar to what it would have been, had the edit always been there.
- The preview looks 999 bars ahead. If there's no repeat by then, it says so, and the song plays on.
- A muted lane still works its wires. It's left out of a download.
- Opening a link leaves your own song saved, until you change the shared one.

## What's proved

These hold for every groove. The claims are in site/src, in charge.stet, bar.stet and forecast.stet.

- In every step and every bar, what a lane carries in, gathers and gets by wire equals what it
  stores, sparks and has drained. Each step and each bar starts with just what the last one left.
- A drummer gathers exactly the pile. A lane gets nothing by wire unless a charging wire leads to
  it, and unless a draining wire does, it's drained only when it's full.
- A knob fires exactly when its drummer can pay, and costs exactly its gap.
- A reported repeat has the same leftover charge in every lane, and so do all the bars after it,
  one loop apart. If there's a repeat within 999 bars, the first one is reported.
- Going round the loop gives the same charges as playing every bar from the start.

## What's only tested

- When a wire acts and how much it moves, against a plain model of the rules on generated grooves.
- All that the page draws and does: painting, touch, keys, undo, saving, links, and the figures in
  the lanes, the preview and the ledger.
- Which hits are sent to the speaker and when, the drums' levels and pitches, and the WAV file.

The last step into Web Audio, in speaker.stet, has no test of its own. Its timing and level were
measured once in Chromium, and nobody has yet judged the sound by ear.

## Stet's parts

The page uses the starter's look, icons, the dialog, menus, toasts, tooltips, shortcuts, extra/undo
and extra/data_table. The keys inside a lane bypass widgets/shortcuts, since they belong to the lane
that has the focus, and its sheet would list every digit and arrow as a command of its own.
