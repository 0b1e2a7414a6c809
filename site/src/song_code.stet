// Writes a song as a short text, for storage and for links. Its parts are joined by dashes: the
// version, the tempo, the swing, four symbols for each wire, and two for each tile.
import ./groove {
  Drum, Effect, Gap, Groove, Pile, Tile, Wire, WireAmount, lane_count, max_wires, steps_per_bar,
}
import ./song { Song, Swing, Tempo }

const symbols = "0123456789abcdefghijk"

pub fn encode(song: Song) -> Text {
  var tiles = "", wires = ""
  for lane in song.groove.lanes {
    for tile in lane { tiles += spell([tile.pile, tile.gap else 0]) }
  }

  for wire in song.groove.wires {
    wires += spell([Int(wire.from), Int(wire.to), Int(wire.effect), wire.amount])
  }

  "v1-{song.tempo}-{song.swing}-{wires}-{tiles}"
}

// Returns none if the text is damaged. The tiles come last and their number is fixed, so a link
// that has been cut short is always noticed.
pub fn decode(code: Str) -> Song? {
  claim never panics

  ["v1", tempo, swing, wires, tiles] = code.split('-').list() else return none
  Song {
    groove: try read_groove(try read_numbers(tiles), try read_numbers(wires)),
    tempo: try Tempo.of(try tempo.to_int()),
    swing: try Swing.of(try swing.to_int()),
  }
}

fn spell(numbers: [Int]) -> Text { numbers.map(number => "{Char(symbols[number])}").join("") }

fn read_numbers(text: Str) -> List<Int>? {
  var numbers = List<Int>()
  for byte in text.bytes { numbers.push(try symbols.find(byte)) }
  numbers
}

fn read_groove(tiles: [Int], wires: [Int]) -> Groove? {
  if tiles.size != 2 * lane_count * steps_per_bar or wires.size > 4 * max_wires { return none }
  var groove = Groove {}
  for at in 0..lane_count * steps_per_bar {
    groove.lanes[at / steps_per_bar][at % steps_per_bar] =
      try read_tile(tiles[2 * at], tiles[2 * at + 1])
  }

  for numbers in wires.chunks(4) { groove.wires.push(try read_wire(numbers)) }
  groove
}

fn read_tile(pile: Int, gap: Int) -> Tile? {
  Tile { pile: try Pile.of(pile), gap: if gap == 0 { none } else { try Gap.of(gap) } }
}

fn read_wire(numbers: [Int]) -> Wire? {
  [from, to, effect, amount] = numbers else return none
  if from == to { return none }
  Wire {
    from: try Drum.all.get(from),
    to: try Drum.all.get(to),
    effect: try Effect.all.get(effect),
    amount: try WireAmount.of(amount),
  }
}
