import ./helpers { largest_song, old_big_drop, old_sock_hop, route_of }
import ./presets { Preset }

test "every song reads back as it was written" (
  rooms: [Room; 2],
  stops: List<Stop>,
  tempo: Tempo,
  swing: Swing,
) {
  var slots: Rooms = [none; 8], fitting = List<Stop>()
  for stop in stops {
    if fitting.size == 16 or fitting.sum(other => other.bars) + stop.bars > 64 { break }
    slots[Int(stop.letter)] = rooms[fitting.size % 2]
    fitting.push(stop)
  }

  route = if stops.is_empty() {
    Route(rooms[0])
  } else {
    Route.of(slots, fitting) else panic("it fits")
  }

  song = Song { route, tempo, swing }
  expect decode(encode(song)) == song
}

test "the format stays as it is, so that old links go on working" {
  var room = Room { wires: [Wire { from: :bell, to: :hat, effect: :drains, amount: 9 }] }
  room.lay(:kick, "8300000000000000", [(0, 20)])
  expect encode(Song { route: Route(room), tempo: 90, swing: 5 })
    == "v1-90-5-4219-8k30" + "0".repeat(156)

  route = route_of("B16! A2", [Room {}, copy room])
  expect encode(Song { route, tempo: 90, swing: 5 })
    == "v2-90-5-1g1020.-{"0".repeat(160)}.4219-8k30{"0".repeat(156)}.x.x.x.x.x.x"
}

test "a turn is written in its tile's first symbol, and that stays as it is too" {
  var room = Room {}
  for step, turn in Turn.all {
    room.lanes[0][step] = Tile { pile: 2 * step, knob: Knob { gap: 20 - step, turn } }
  }

  song = Song { route: Route(room), tempo: 90, swing: 5 }
  code = "v1-90-5--0kbjmixhIg" + "0".repeat(150)
  expect encode(song) == code and decode(code) == song
  for size in 0..code.size { expect decode(code.first_bytes(size)) is none }
}

test "an old link opens with every knob for every bar" {
  song = decode(each(old_sock_hop, old_big_drop)) else panic("an old link was refused")
  for room in song.route.rooms.filter_map(slot => slot) {
    for lane in room.lanes {
      expect lane.filter_map(tile => tile.knob).all(knob => knob.turn == :every_bar)
    }
  }
}

test "a code that's cut short is refused" {
  code = encode(Preset.sock_hop.song())
  expect decode(code.first_bytes(each(0..code.size))) is none
}

test "a code with rooms that's cut short is refused" {
  song = each(largest_song(), Song { ..largest_song(), route: route_of("A2", [Room {}]) })
  code = encode(song)
  expect decode(code) == song
  for size in 0..code.size { expect decode(code.first_bytes(size)) is none }
}

test "a code whose route breaks a limit, or doesn't match its rooms, is refused" {
  stops =
    each("", "000", "0h0", "012", "810", "01", "110", "010110", "010".repeat(17), "0d0".repeat(5))
  slots = ".-{"0".repeat(160)}.x.x.x.x.x.x.x"
  expect decode("v2-90-5-{"040".repeat(16)}{slots}") is not none
  expect decode("v2-90-5-{stops}{slots}") is none and decode("v2-90-5-010{slots}.x") is none
}

test "a code that breaks a limit is refused" {
  start = each(
    "v2-90-5--00",
    "v1-59-5--00",
    "v1-90-51--00",
    "v1-90-5--90",
    "v1-90-5--0l",
    "v1-90-5--I0",
    "v1-90-5--J1",
    "v1-90-5-1101-00",
    "v1-90-5-1501-00",
    "v1-90-5-1200-00",
    "v1-90-5-120-00",
    "v1-90-5-{"1201".repeat(9)}-00",
  )
  expect decode("v1-90-5-1201-00" + "0".repeat(158)) is not none
  expect decode(start + "0".repeat(158)) is none
}

test "a damaged code never panics" (at: u16, byte: u8) {
  var bytes = encode(each(Preset.crossed_wires.song(), largest_song())).into_bytes()
  bytes[Int(at) % bytes.size] = byte
  _ = decode(bytes.utf8_lossy())
}
