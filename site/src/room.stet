// A room is one bar's worth of lanes: a carpet for each drummer, the doorknobs along it, and the
// wires between them.

pub const lane_count = 5
pub const steps_per_bar = 16
pub const max_pile = 8
pub const max_gap = 20
pub const max_wire_amount = 9
pub const max_wires = 8

pub table Drum | label: Str {
  kick         | "Kick"
  snare        | "Snare"
  hat          | "Hat"
  tom          | "Tom"
  bell         | "Bell"
}

pub type Step = Int where 0 <= it < steps_per_bar

// The thickness of the carpet, which is the charge that a drummer gathers by crossing it.
pub type Pile = Int where 0 <= it <= max_pile

// The distance to a doorknob, which is the charge that a spark to it costs.
pub type Gap = Int where 1 <= it <= max_gap

// The bars in which a doorknob may fire. Its tag hangs from it in the lane, where a letter sets it.
pub table Turn  | label: Str  | tag: Str | letter: Str | bars: Str {
  every_bar     | "Every bar" | ""       | "A"         | "All bars"
  odd_bars      | "Odd"       | "odd"    | "O"         | "Bars 1, 3, 5 and so on"
  even_bars     | "Even"      | "even"   | "E"         | "Bars 2, 4, 6 and so on"
  first_of_four | "1st of 4"  | "1st"    | "F"         | "Bars 1, 5, 9 and so on"
  last_of_four  | "4th of 4"  | "4th"    | "L"         | "Bars 4, 8, 12 and so on"
}

// A bar's place in its four, from 0. It's all that a turn needs to know about the bar.
pub type Phase = Int where 0 <= it < 4

// Bars are counted from 0 here, so this is 0 for the song's bars 1, 5, 9 and so on.
pub fn phase_of(bar: Size) -> Phase { bar % 4 }

table is_due(turn: Turn, phase: Phase) -> Bool {
  :every_bar     | _      => true
  :odd_bars      | 0 or 2 => true
  :even_bars     | 1 or 3 => true
  :first_of_four | 0      => true
  :last_of_four  | 3      => true
  _              | _      => false
}

pub data Knob { gap: Gap, turn: Turn = :every_bar }

pub fn Knob.is_locked(self, phase: Phase) -> Bool { not is_due(@turn, phase) }

pub data Tile { pile: Pile = 0, knob: Knob? = none }

// A gap of none takes the doorknob away. One that stays keeps its turn, and a new one is for every
// bar.
pub fn Tile.with_gap(self, gap: Gap?) -> Tile {
  Tile { ..self, knob: gap.map(width => Knob { gap: width, turn: @knob?.turn else :every_bar }) }
}

pub fn Tile.with_turn(self, turn: Turn) -> Tile {
  Tile { ..self, knob: @knob.map(knob => Knob { ..knob, turn }) }
}

pub fn Tile.thickened(self, units: Int) -> Tile {
  Tile { ..self, pile: (@pile + units).clamp(0, max_pile) }
}

// Widening a tile with no doorknob gives it one, and closing the gap takes it away.
pub fn Tile.widened(self, units: Int) -> Tile {
  @with_gap(Gap.of(min((@knob?.gap else 0) + units, max_gap)))
}

pub type Effect = charges | drains
pub type WireAmount = Int where 1 <= it <= max_wire_amount

// Each spark in the lane `from` charges or drains the lane `to`.
pub data Wire { from: Drum, to: Drum, effect: Effect, amount: WireAmount } where from != to

// These move one end of a wire. If that would join a lane to itself, the wire turns round.
pub fn Wire.leading_from(self, from: Drum) -> Wire {
  Wire { ..self, from, to: if from == @to { @from } else { @to } }
}

pub fn Wire.leading_to(self, to: Drum) -> Wire {
  Wire { ..self, to, from: if to == @from { @to } else { @from } }
}

pub data Room {
  lanes: [[Tile; steps_per_bar]; lane_count] = [[Tile {}; steps_per_bar]; lane_count],
  wires: List<Wire> = [],
} where wires.size <= max_wires

pub fn Room.tile(self, drum: Drum, step: Step) -> Tile { @lanes[Int(drum)][step] }

pub fn Room.has_turn(self, turn: Turn) -> Bool {
  @lanes.any(lane => lane.any(tile => tile.knob?.turn == turn))
}

// Whether the same knobs are locked in both phases.
pub spec fn locks_alike(room: Room, one: Phase, other: Phase) -> Bool {
  every lane in 0..lane_count {
    every step in 0..steps_per_bar {
      if room.lanes[lane][step].knob is some(knob) { knob.is_locked(one) == knob.is_locked(other) }
    }
  }
}

pub fn Room.set_pile(edit self, drum: Drum, step: Step, pile: Pile) {
  @lanes[Int(drum)][step].pile = pile
}

pub fn Room.set_gap(edit self, drum: Drum, step: Step, gap: Gap?) {
  @lanes[Int(drum)][step] = @tile(drum, step).with_gap(gap)
}

// Adds a wire that's strong enough to be heard.
pub fn Room.connect(edit self, from: Drum, to: Drum) {
  require from != to and @wires.size < max_wires

  @wires.push(Wire { from, to, effect: :charges, amount: 3 })
}

// Lays out a whole lane from a digit for each step's pile, and a (step, gap) for each doorknob.
pub fn Room.lay(edit self, drum: Drum, piles: Str, knobs: [(Step, Gap)]) {
  require piles.size == steps_per_bar

  for step in 0..steps_per_bar {
    pile = piles[step].to_digit(10) else panic("a pile has to be a digit")
    @lanes[Int(drum)][step] = Tile { pile }
  }

  for (step, gap) in knobs { @set_gap(drum, step, gap) }
}
