// The room and the figures that the lanes, the wires and the ledger show. They're those of the
// playhead's bar, unless it has left the room where a drag began.
import ./drags
import ./playhead
import ./room { phase_of }
import ./studio

live is_left_behind =
  drags.letter is some(dragged) and dragged != studio.route.letter_in(playhead.bar)

// Where the scene waits if it's left behind.
var remembered: Size = 0

pub live bar = if @is_left_behind { studio.forecast.first_like(@remembered) } else { playhead.bar }
pub live step = if @is_left_behind { none } else { playhead.step }

pub live phase = phase_of(@bar)
pub live letter = studio.route.letter_in(@bar)
pub live room = studio.route.room(@letter)
pub live idle_knobs = studio.forecast.idle_knobs(@letter)
pub live walks = studio.forecast.walks_in(@bar)

// The playhead calls this just before it moves.
pub fn remember_bar() { @remembered = @bar }
