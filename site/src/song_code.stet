// Writes a song as a short text, for storage and for links. Its parts are joined by dashes, and
// begin with the version, the tempo and the swing.
//
// Version 1 is for a song that's just room A for one bar. It goes on with that room: four symbols
// for each wire, and then two for each tile. Version 2 goes on with three symbols for each stop.
// Then, for each letter from A to H, it has a dot and the room, or an x if there's none.
//
// A tile's first symbol has its pile and its knob's turn, and the second has the gap. A turn of
// every bar adds nothing to the pile, so such a song has the text that it had before there were
// turns. A page from that time refuses any other, as a pile that's too thick.
import ./room {
  Drum, Effect, Gap, Knob, Room, Tile, Turn, Wire, WireAmount, lane_count, max_pile, max_wires,
  steps_per_bar,
}
import ./route { Bars, RoomLetter, Rooms, Route, Stop, max_rooms }
import ./song { Song, Swing, Tempo }

const symbols = "0123456789abcdefghijklmnopqrstuvwxyzABCDEFGHI"

const pile_count = max_pile + 1

const longest_room = 4 * max_wires + 1 + 2 * lane_count * steps_per_bar

pub fn encode(song: Song) -> Text {
  if song.route.stops == [Stop { letter: :a }] {
    return "v1-{song.tempo}-{song.swing}-{room_text(song.route.rooms[0])}"
  }

  with_rooms(head_text(song), song.route.rooms)
}

fn head_text(song: Song) -> Text {
  "v2-{song.tempo}-{song.swing}-{spell(stop_numbers(song.route.stops))}"
}

fn with_rooms(head: Str, rooms: Rooms) -> Text {
  claim result.bytes.parts('.')
    == head.bytes.parts('.') + rooms[..].map(slot => room_text(slot).bytes)

  var code: Text = head
  for slot in rooms {
    proof room_reads_back(slot)
    code.add(".{room_text(slot)}")
  }

  code
}

fn room_text(slot: Room?) -> Text {
  room = slot else return "x"
  "{spell(wire_numbers(room.wires))}-{spell(tile_numbers(room))}"
}

fn stop_numbers(stops: [Stop]) -> List<Int> {
  claim result.size == 3 * stops.size
  claim every number in result { 0 <= number < symbols.size }
  claim every at in 0..stops.size { read_stop(result[3 * at..3 * at + 3]) == stops[at] }

  var numbers = List<Int>()
  for stop in stops {
    numbers.extend([Int(stop.letter), stop.bars, if stop.is_grounded { 1 } else { 0 }])
  }

  numbers
}

fn tile_numbers(room: Room) -> List<Int> {
  claim result.size == 2 * lane_count * steps_per_bar
  claim every number in result { 0 <= number < symbols.size }
  claim every at in 0..lane_count * steps_per_bar {
    read_tile(result[2 * at], result[2 * at + 1])
      == room.lanes[at / steps_per_bar][at % steps_per_bar]
  }

  // A tile that has no other turn than every bar is just its pile and its gap, as it always was.
  claim every at in 0..lane_count * steps_per_bar {
    tile = room.lanes[at / steps_per_bar][at % steps_per_bar]
    if tile.knob is none or tile.knob?.turn == Turn.every_bar {
      result[2 * at] == tile.pile and result[2 * at + 1] == (tile.knob?.gap else 0)
    }
  }

  var numbers = List<Int>()
  for at in 0..lane_count * steps_per_bar {
    tile = room.lanes[at / steps_per_bar][at % steps_per_bar]
    numbers.push(tile.pile + pile_count * Int(tile.knob?.turn else Turn.every_bar))
    numbers.push(tile.knob?.gap else 0)
  }

  numbers
}

fn wire_numbers(wires: [Wire]) -> List<Int> {
  claim result.size == 4 * wires.size
  claim every number in result { 0 <= number < symbols.size }
  claim every at in 0..wires.size { read_wire(result[4 * at..4 * at + 4]) == wires[at] }

  var numbers = List<Int>()
  for wire in wires {
    numbers.extend([Int(wire.from), Int(wire.to), Int(wire.effect), wire.amount])
  }

  numbers
}

fn spell(numbers: [Int]) -> Text {
  require every number in numbers { 0 <= number < symbols.size }
  claim never panics
  claim result.size == numbers.size
  claim every at in 0..numbers.size { result[at] == symbols[numbers[at]] }

  var text = ""
  for number in numbers { text.push(symbols[number]) }
  text
}

// Returns none if the text isn't a song's. The number of rooms and of their tiles is fixed, and
// they come last, so a link that has been cut short is always noticed.
pub fn decode(code: Str) -> Song? {
  claim never panics

  sections = code.split('.').list()
  head = (try sections.first()).split('-').list()
  route = match head {
    ["v1", _, _, wires, tiles] if sections.size == 1 => Route(try read_room(wires, tiles))
    ["v2", _, _, stops] =>
      try Route.of(try read_rooms(sections[1..]), try read_stops(try read_numbers(stops)))
    else => return none
  }

  Song {
    route,
    tempo: try Tempo.of(try head[1].to_int()),
    swing: try Swing.of(try head[2].to_int()),
  }
}

fn read_numbers(text: Str) -> List<Int>? {
  claim if result is some(numbers) {
    numbers.size == text.size and every at in 0..text.size { symbols.find(text[at]) == numbers[at] }
  } else {
    any at in 0..text.size { symbols.find(text[at]) is none }
  }

  var numbers = List<Int>()
  for byte in text.bytes { numbers.push(try symbols.find(byte)) }
  numbers
}

fn read_rooms(texts: [Str]) -> Rooms? {
  claim if result is some(rooms) {
    texts.size == 8 and every at in 0..8 {
      rooms[at] == if texts[at] == "x" { none } else { read_section(texts[at]) }
    }
  } else {
    texts.size != 8 or any at in 0..8 { texts[at] != "x" and read_section(texts[at]) is none }
  }

  if texts.size != max_rooms { return none }
  var rooms: Rooms = [none; max_rooms]
  for at, text in texts {
    if text != "x" { rooms[at] = try read_section(text) }
  }

  rooms
}

// A room in version 2, where it has a section to itself.
fn read_section(text: Str) -> Room? {
  claim never panics
  claim terminates

  if text.size > longest_room { return none }
  [wires, tiles] = text.split('-').list() else return none
  read_room(wires, tiles)
}

fn read_room(wires: Str, tiles: Str) -> Room? {
  room_from(try read_numbers(tiles), try read_numbers(wires))
}

fn read_stops(numbers: [Int]) -> List<Stop>? {
  claim if result is some(stops) {
    3 * stops.size == numbers.size
      and every at in 0..stops.size { read_stop(numbers[3 * at..3 * at + 3]) == stops[at] }
  } else {
    numbers.size % 3 != 0
      or any at in 0..numbers.size / 3 { read_stop(numbers[3 * at..3 * at + 3]) is none }
  }

  if numbers.size % 3 != 0 { return none }
  var stops = List<Stop>()
  for at in 0..numbers.size / 3 { stops.push(try read_stop(numbers[3 * at..3 * at + 3])) }
  stops
}

fn read_stop(numbers: [Int]) -> Stop? {
  [letter, bars, grounding] = numbers else return none
  Stop {
    letter: try RoomLetter.all.get(letter),
    bars: try Bars.of(bars),
    is_grounded: try [false, true].get(grounding),
  }
}

fn room_from(tiles: [Int], wires: [Int]) -> Room? {
  spec is_whole = tiles.size == 160 and wires.size <= 32 and wires.size % 4 == 0
  claim if result is some(room) {
    is_whole
      and 4 * room.wires.size == wires.size
      and (every at in 0..80 {
        read_tile(tiles[2 * at], tiles[2 * at + 1]) == room.lanes[at / 16][at % 16]
      })
      and every at in 0..room.wires.size { read_wire(wires[4 * at..4 * at + 4]) == room.wires[at] }
  } else {
    not is_whole
      or (any at in 0..80 { read_tile(tiles[2 * at], tiles[2 * at + 1]) is none })
      or any at in 0..wires.size / 4 { read_wire(wires[4 * at..4 * at + 4]) is none }
  }

  if tiles.size != 2 * lane_count * steps_per_bar { return none }
  if wires.size > 4 * max_wires or wires.size % 4 != 0 { return none }
  var room = Room {}
  for at in 0..lane_count * steps_per_bar {
    room.lanes[at / steps_per_bar][at % steps_per_bar] =
      try read_tile(tiles[2 * at], tiles[2 * at + 1])
  }

  for at in 0..wires.size / 4 { room.wires.push(try read_wire(wires[4 * at..4 * at + 4])) }
  room
}

fn read_tile(pile_and_turn: Int, gap: Int) -> Tile? {
  pile = pile_and_turn.floor_mod(pile_count)
  turn = try Turn.all.get(pile_and_turn.floor_div(pile_count))
  if gap == 0 and turn == :every_bar { return Tile { pile } }
  Tile { pile, knob: Knob { gap: try Gap.of(gap), turn } }
}

fn read_wire(numbers: [Int]) -> Wire? {
  [from, to, effect, amount] = numbers else return none
  if from == to { return none }
  Wire {
    from: try Drum.all.get(from),
    to: try Drum.all.get(to),
    effect: try Effect.all.get(effect),
    amount: try WireAmount.of(amount),
  }
}

// The rest of the file is proofs.

// A song that's saved or shared comes back just as it was.
pub proof fn reads_back(song: Song) {
  claim decode(encode(song)) == song

  route = song.route
  if route.stops == [Stop { letter: :a }] {
    plain_song_reads_back(song)
    return
  }

  numbers_read_back(stop_numbers(route.stops))
  head = head_text(song)
  prove head.bytes.parts('-') == [
    "v2".bytes,
    "{song.tempo}".bytes,
    "{song.swing}".bytes,
    spell(stop_numbers(route.stops)).bytes,
  ]
  prove read_stops(stop_numbers(route.stops)) == route.stops
  sections = encode(song).split('.').list()
  prove sections.size == 9 and sections[0] == head
  prove every at in 0..8 { sections[at + 1] == room_text(route.rooms[at]) }
  rooms_read_back(sections[1..], route.rooms)
}

proof fn rooms_read_back(texts: [Str], rooms: Rooms) {
  require texts.size == 8 and every at in 0..8 { texts[at] == room_text(rooms[at]) }
  claim read_rooms(texts) == rooms

  prove every at in 0..8 {
    if rooms[at] is none {
      texts[at] == "x"
    } else {
      texts[at] != "x" and read_section(texts[at]) == rooms[at]
    }
  } by {
    room_reads_back(rooms[at])
  }
}

proof fn plain_song_reads_back(song: Song) {
  require song.route.stops == [Stop { letter: :a }]
  claim decode(encode(song)) == song

  room = song.route.room(:a)
  room_reads_back(room)
  prove not encode(song).bytes.has('.')
  prove encode(song).bytes.parts('-') == [
    "v1".bytes,
    "{song.tempo}".bytes,
    "{song.swing}".bytes,
    spell(wire_numbers(room.wires)).bytes,
    spell(tile_numbers(room)).bytes,
  ]
  prove song.route == Route(room)
}

spec fn is_well_written(slot: Room?) -> Bool {
  text = room_text(slot)
  not text.bytes.has('.')
    and if slot is some(room) { text != "x" and read_section(text) == room } else { text == "x" }
}

proof fn room_reads_back(slot: Room?) {
  claim is_well_written(slot)

  room = slot else return
  (wires, tiles) = (wire_numbers(room.wires), tile_numbers(room))
  numbers_read_back(wires)
  numbers_read_back(tiles)
  room_numbers_read_back(room)
}

proof fn numbers_read_back(numbers: [Int]) {
  require every number in numbers { 0 <= number < symbols.size }
  claim read_numbers(spell(numbers)) is some(found) and found[..] == numbers
  claim not spell(numbers).bytes.has('-') and not spell(numbers).bytes.has('.')
}

proof fn room_numbers_read_back(room: Room) {
  claim room_from(tile_numbers(room), wire_numbers(room.wires)) == room

  found = room_from(tile_numbers(room), wire_numbers(room.wires)) else return
  prove every lane in 0..lane_count {
    every step in 0..steps_per_bar { found.lanes[lane][step] == room.lanes[lane][step] }
  } by {
    at = lane * steps_per_bar + step
    prove found.lanes[at / 16][at % 16] == room.lanes[at / 16][at % 16]
  }
}
