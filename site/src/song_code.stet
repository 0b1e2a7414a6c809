// Writes a song as a short text, for storage and for links. Its parts are joined by dashes: the
// version, the tempo, the swing, four symbols for each wire, and two for each tile.
import ./groove {
  Drum, Effect, Gap, Groove, Pile, Tile, Wire, WireAmount, lane_count, max_wires, steps_per_bar,
}
import ./song { Song, Swing, Tempo }

const symbols = "0123456789abcdefghijk"

pub fn encode(song: Song) -> Text {
  wires = spell(wire_numbers(song.groove.wires))
  "v1-{song.tempo}-{song.swing}-{wires}-{spell(tile_numbers(song.groove))}"
}

// Returns none if the text isn't a song's. The tiles come last and their number is fixed, so a link
// that has been cut short is always noticed.
pub fn decode(code: Str) -> Song? {
  claim never panics

  ["v1", tempo, swing, wires, tiles] = code.split('-').list() else return none
  Song {
    groove: try read_groove(try read_numbers(tiles), try read_numbers(wires)),
    tempo: try Tempo.of(try tempo.to_int()),
    swing: try Swing.of(try swing.to_int()),
  }
}

// A song that's saved or shared comes back just as it was.
pub proof fn reads_back(song: Song) {
  claim decode(encode(song)) == song

  (wires, tiles) = (wire_numbers(song.groove.wires), tile_numbers(song.groove))
  numbers_read_back(wires)
  numbers_read_back(tiles)
  groove_reads_back(song.groove)
  prove encode(song).bytes.parts('-') == [
    "v1".bytes,
    "{song.tempo}".bytes,
    "{song.swing}".bytes,
    spell(wires).bytes,
    spell(tiles).bytes,
  ]
}

proof fn numbers_read_back(numbers: [Int]) {
  require every number in numbers { 0 <= number < symbols.size }
  claim read_numbers(spell(numbers)) is some(found) and found[..] == numbers
  claim not spell(numbers).bytes.has('-')
}

proof fn groove_reads_back(groove: Groove) {
  claim read_groove(tile_numbers(groove), wire_numbers(groove.wires)) == groove

  found = read_groove(tile_numbers(groove), wire_numbers(groove.wires)) else return
  prove every lane in 0..lane_count {
    every step in 0..steps_per_bar { found.lanes[lane][step] == groove.lanes[lane][step] }
  } by {
    at = lane * steps_per_bar + step
    prove found.lanes[at / 16][at % 16] == groove.lanes[at / 16][at % 16]
  }
}

fn tile_numbers(groove: Groove) -> List<Int> {
  claim result.size == 2 * lane_count * steps_per_bar
  claim every number in result { 0 <= number < symbols.size }
  claim every at in 0..lane_count * steps_per_bar {
    read_tile(result[2 * at], result[2 * at + 1])
      == groove.lanes[at / steps_per_bar][at % steps_per_bar]
  }

  var numbers = List<Int>()
  for at in 0..lane_count * steps_per_bar {
    tile = groove.lanes[at / steps_per_bar][at % steps_per_bar]
    numbers.push(tile.pile)
    numbers.push(tile.gap else 0)
  }

  numbers
}

fn wire_numbers(wires: [Wire]) -> List<Int> {
  claim result.size == 4 * wires.size
  claim every number in result { 0 <= number < symbols.size }
  claim every at in 0..wires.size { read_wire(result[4 * at..4 * at + 4]) == wires[at] }

  var numbers = List<Int>()
  for wire in wires {
    numbers.extend([Int(wire.from), Int(wire.to), Int(wire.effect), wire.amount])
  }

  numbers
}

fn spell(numbers: [Int]) -> Text {
  require every number in numbers { 0 <= number < symbols.size }
  claim never panics
  claim result.size == numbers.size
  claim every at in 0..numbers.size { result[at] == symbols[numbers[at]] }

  var text = ""
  for number in numbers { text.push(symbols[number]) }
  text
}

fn read_numbers(text: Str) -> List<Int>? {
  claim if result is some(numbers) {
    numbers.size == text.size and every at in 0..text.size { symbols.find(text[at]) == numbers[at] }
  } else {
    any at in 0..text.size { symbols.find(text[at]) is none }
  }

  var numbers = List<Int>()
  for byte in text.bytes { numbers.push(try symbols.find(byte)) }
  numbers
}

fn read_groove(tiles: [Int], wires: [Int]) -> Groove? {
  spec is_whole = tiles.size == 160 and wires.size <= 32 and wires.size % 4 == 0
  claim if result is some(groove) {
    is_whole
      and 4 * groove.wires.size == wires.size
      and (every at in 0..80 {
        read_tile(tiles[2 * at], tiles[2 * at + 1]) == groove.lanes[at / 16][at % 16]
      })
      and every at in 0..groove.wires.size {
        read_wire(wires[4 * at..4 * at + 4]) == groove.wires[at]
      }
  } else {
    not is_whole
      or (any at in 0..80 { read_tile(tiles[2 * at], tiles[2 * at + 1]) is none })
      or any at in 0..wires.size / 4 { read_wire(wires[4 * at..4 * at + 4]) is none }
  }

  if tiles.size != 2 * lane_count * steps_per_bar { return none }
  if wires.size > 4 * max_wires or wires.size % 4 != 0 { return none }
  var groove = Groove {}
  for at in 0..lane_count * steps_per_bar {
    groove.lanes[at / steps_per_bar][at % steps_per_bar] =
      try read_tile(tiles[2 * at], tiles[2 * at + 1])
  }

  for at in 0..wires.size / 4 { groove.wires.push(try read_wire(wires[4 * at..4 * at + 4])) }
  groove
}

fn read_tile(pile: Int, gap: Int) -> Tile? {
  Tile { pile: try Pile.of(pile), gap: if gap == 0 { none } else { try Gap.of(gap) } }
}

fn read_wire(numbers: [Int]) -> Wire? {
  [from, to, effect, amount] = numbers else return none
  if from == to { return none }
  Wire {
    from: try Drum.all.get(from),
    to: try Drum.all.get(to),
    effect: try Effect.all.get(effect),
    amount: try WireAmount.of(amount),
  }
}
