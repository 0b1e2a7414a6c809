// The dialog that explains the machine.
import widgets/dialog
import widgets/shortcuts
import ./charge { capacity }
import ./commands
import ./furnishings { EarthIcon }
import ./recording { max_bars }
import ./room { Turn, max_gap, max_pile }
import ./route { max_lap, max_rooms, max_stop_bars, max_stops }

const lane_keys: List<(Text, Text)> = [
  ("Choose a step", "← →"),
  ("Change the pile", "↑ ↓"),
  ("Set the pile", "0 to {max_pile}"),
  ("Add or remove a knob", "Enter"),
  ("Change the gap", "Shift ↑ ↓"),
  ("Fire in all bars", Turn.every_bar.letter),
  ("Fire in odd or even bars", "{Turn.odd_bars.letter} {Turn.even_bars.letter}"),
  ("Fire in the first or last of four", "{Turn.first_of_four.letter} {Turn.last_of_four.letter}"),
]

var is_open = false

pub fn open() { @is_open = true }

pub view Help() {
  if @is_open {
    <dialog.Dialog class="help" aria-label="How it works" on.close={@is_open = false}>
      <header>
        <h2>"How it works"</h2>
        <button on.click={@is_open = false}>"Close"</button>
      </header>
      <div class="topics">
        <Basics/>
        <Keys/>
      </div>
    </dialog.Dialog>
  }
}

view Basics() {
  <div>
    <h3>"Carpet gives charge"</h3>
    <p>
      "Drag along a floor to paint it. A drummer gathers from 0 to {max_pile} units at each step, and can carry up to {capacity}, which is the dashed line. The rest drains away."
    </p>
    <h3>"Doorknobs spend it"</h3>
    <p>
      "Click a wall to hang a knob, drag it to set a gap of 1 to {max_gap}, and click it to take it away. Brass knobs fire in this bar, and gray ones are out of reach. One with a red cross fires in none of the preview's bars. Wider gaps hit harder, open the hat, and play lower notes on the tom and the bell."
    </p>
    <h3>"A knob can wait its turn"</h3>
    <p>
      "Its turn is every bar, odd bars, even bars, the first of every four (1, 5, 9…) or the last (4, 8, 12…), which suits a fill. Bars are counted from bar 1, through every stop and lap. Outside its turn a knob is a padlock, and the drummer walks past with the charge unspent. The song repeats only once the turns have come round too."
    </p>
    <p>
      "Set the turn under the lanes, beside the step's pile and gap. To pick a knob without changing it, use the two arrows there, or click its tag. A drag from the tag sets the gap. A click on either end of a lane takes the arrows to that lane."
    </p>
    <h3>"Wires pass it on"</h3>
    <p>
      "A wire acts after all of a step's sparks, so what it brings is spent on a later step. A muted lane still works its wires."
    </p>
    <h3>"Leftovers make the groove"</h3>
    <p>
      "What isn't spent is carried into the next bar, which may then play differently. Move one knob by a single unit, and watch the length of the loop change."
    </p>
    <h3>"Rooms make a song"</h3>
    <p>
      "A song has up to {max_rooms} rooms, each with its own carpet, knobs and wires. The route, above the lanes, walks through them in up to {max_stops} stops of 1 to {max_stop_bars} bars, and {max_lap} bars in all. Charge is carried through every door, so a build can save up for a drop. Try Big drop, in Grooves."
    </p>
    <p>
      "New room copies the room that's shown, and Visit again gives it another stop. An edit to a room holds for all of its stops. Pick a stop to set its bars, ground it, move it or remove it."
    </p>
    <h3>"Grounding sets the loop"</h3>
    <p>
      "A grounded stop drains every drummer as it ends, so the song repeats with each lap, or with every second or fourth if the turns take that long to come round. A download is one whole loop of up to {max_bars} bars, or else as many whole laps as fit. It begins where a lap and the turns both start, so a fill for the last of every four is in the file's bars 4, 8 and 12."
    </p>
    <h3>"My songs keeps your work"</h3>
    <p>
      "Each change is saved at once in this browser, to the open song alone. A preset, the dice or a link replaces nothing. It shows a song that's not kept yet, which joins My songs when you change it or press Keep. Keep a copy lets you try things on a second one."
    </p>
    <p>
      "Open, rename or delete a song in My songs. Undo and Redo step through this tab's changes and openings, but not renaming or deleting."
    </p>
    <h3>"Looking changes nothing"</h3>
    <p>
      "The second half of a double click or tap does nothing if the first closed a list, a menu or a dialog. A tap on a page that's still gliding only stops it. In both cases, presses count again within half a second."
    </p>
    <h3>"Two fingers zoom"</h3>
    <p>
      "Pinch the lanes, away from the knobs, to read the small figures. A second finger takes back what the first one did, so a pinch never changes your song."
    </p>
  </div>
}

view Keys() {
  <div>
    <h3>"Keys"</h3>
    <shortcuts.Sheet commands={commands.all}/>
    <h3>"Keys in a lane"</h3>
    <dl class="shortcuts">
      for (purpose, keys) in lane_keys key purpose {
        <div><dt>{purpose}</dt><dd><kbd>{keys}</kbd></dd></div>
      }
    </dl>
    <h3>"Marks in a lane"</h3>
    <dl class="shortcuts marks">
      <div><dt>"Brought by a wire"</dt><dd class="charges">"+2"</dd></div>
      <div><dt>"Drained by a wire"</dt><dd class="drains">"−2"</dd></div>
      <div><dt>"Spilled over {capacity}"</dt><dd class="overflow">"▲2"</dd></div>
      <div><dt>"Drained by grounding"</dt><dd class="grounding">"−2" <EarthIcon/></dd></div>
    </dl>
  </div>
}
