// Makes up a song. Each lane gets a backbone of knobs that the carpet before them always pays for,
// and a flourish or two that have to be saved up for.
import math { tau }
import random { Rng }
import ./forecast { Forecast }
import ./room { Drum, Room, max_gap, max_pile, steps_per_bar }
import ./route { Route }
import ./song { Song }

const max_tries = 40

// An x is a knob of the backbone, and a ? is a flourish.
table rhythms(drum: Drum) -> Str {
  :kick  => "x...x...x...x.?. x.....x...x...?. x..?....x.x....? x..x..?...x..?.."
  :snare => "....x.......x..? ....x..?....x... ....x....?..x.?. ........x.....?."
  :hat   => "x.x.x.x.x.x.x.?. ..x...x...x?..x? x.xxx.?.x.xxx.?."
  :tom   => "...........?.?.? ...?......?..... ......?.......?."
  :bell  => "...x..?.....?... ..?..?.....x.... ...?..?..?....x."
}

// Prefers a song whose loop is long enough to wander and short enough to follow.
pub fn song(seed: Int) -> Song {
  var rng = random.new(seed)
  var room = draft(edit rng)
  for _ in 0..max_tries {
    if Forecast(Route(copy room)).repeat() is some(found)
        and found.lead_in <= 3
        and 3 <= found.length <= 24 {
      break
    }

    room = draft(edit rng)
  }

  Song { route: Route(room), tempo: rng.between(88, 128), swing: 8 * rng.below(4) }
}

fn draft(edit rng: Rng) -> Room {
  var room = Room {}
  for drum in Drum.all {
    choices = rhythms(drum).split(' ').list()
    rhythm = choices[rng.below(choices.size)]
    lay_swell(edit room, drum, edit rng)
    hang_knobs(edit room, drum, rhythm, edit rng)
  }

  room.connect(Drum.all[rng.below(2)], Drum.all[3 + rng.below(2)])
  room
}

fn lay_swell(edit room: Room, drum: Drum, edit rng: Rng) {
  (crests, phase) = (F64(rng.between(1, 3)), rng.float())
  for step in 0..steps_per_bar {
    wave = (tau * (phase + crests * F64(step) / F64(steps_per_bar))).sin()
    room.set_pile(drum, step, (2.2 + 1.7 * wave).round().to_int_clamped(1, max_pile))
  }

  // The downbeat has no run-up, so it needs deep pile to land hard.
  if drum == :kick { room.set_pile(drum, 0, max_pile) }
}

fn hang_knobs(edit room: Room, drum: Drum, rhythm: Str, edit rng: Rng) {
  var run_up = 0
  for step in 0..steps_per_bar {
    run_up += room.tile(drum, step).pile
    if rhythm[step] == '.' { continue }
    price = if rhythm[step] == 'x' { run_up } else { run_up * rng.between(2, 4) }
    room.set_gap(drum, step, min(price, max_gap))
    run_up = 0
  }
}
