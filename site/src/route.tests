import ./helpers { route_of }

// Room A for 2 bars, room C for 3 that are grounded, and A again for 1.
fn there_and_back() -> Route {
  rooms: Rooms = [Room {}, none, Room {}, none, none, none, none, none]
  stops: List<Stop> = [
    Stop { letter: :a, bars: 2 },
    Stop { letter: :c, bars: 3, is_grounded: true },
    Stop { letter: :a },
  ]
  Route.of(rooms, stops) else panic("that's a route")
}

test "each stop is played for its bars, and then the lap starts again" {
  route = there_and_back()
  expect route.lap() == 6 and [0, 1, 2].map(stop => route.first_bar(stop)) == [0, 2, 5]
  expect List.filled_by(13, bar => route.letter_in(bar).label).join("") == "AACCCAAACCCAA"
  expect List.filled_by(13, bar => bar).filter(bar => route.is_grounded(bar)) == [4, 10]
  expect route.locate(9) == BarInStop { stop: 1, bar: 1 }
}

test "a route needs a room for each stop, a stop for each room, and to be within the limits" {
  rooms = Route(Room {}).rooms
  expect Route.of(copy rooms, List.filled(16, Stop { letter: :a, bars: 4 })) is not none
  expect Route.of(copy rooms, List.filled(17, Stop { letter: :a })) is none
  expect Route.of(copy rooms, List.filled(5, Stop { letter: :a, bars: 13 })) is none
  expect Route.of(copy rooms, [Stop { letter: :a }, Stop { letter: :b }]) is none
  expect Route.of(there_and_back().rooms, [Stop { letter: :a }]) is none
  expect Route.of([none; 8], []) is none
}

// A room that's known by the pile of its first tile.
fn marked(pile: Int) -> Room {
  var room = Room {}
  room.set_pile(:kick, 0, pile)
  room
}

test "a new room is a copy under the first free letter, and a room goes with its last stop" {
  var route = route_of("A2! B3 C4! B5", [marked(1), marked(2), marked(3)])
  expect route.apply(3, :remove) == 2 and route.room(:b) == marked(2)
  expect route.apply(1, :remove) == 0 and not route.has(:b) and route.room(:c) == marked(3)
  expect route.apply(1, :new_room(:c)) == 2 and route.apply(0, :new_room(:a)) == 1
  expect route.apply(0, :visit_again(:c)) == 4
  expect route == route_of("A2! D1 C4! B1 C1", [marked(1), marked(3), marked(3), marked(1)])
  expect route.apply(0, :remove) == 0 and not route.has(:a)
}

test "a stop takes its bars and its grounding along when it moves" {
  var route = route_of("A1 B2 A3", [marked(1), marked(2)])
  expect route.apply(2, :set_grounded(true)) == 2 and route.apply(2, :move_earlier) == 1
  expect route.apply(0, :set_bars(16)) == 0 and route.apply(0, :move_later) == 1
  expect route == route_of("A3! A16 B2", [marked(1), marked(2)])
}

test "what would pass a limit is refused, with the reason" {
  (stops, rooms, change, refusal) = each(
    ("A1 B1 C1 D1 E1 F1 G1 H1", 8, Edit.new_room(:a), Refusal.no_free_letter),
    (
      "A1 A1 A1 A1 A1 A1 A1 A1 A1 A1 A1 A1 A1 A1 A1 A1",
      1,
      Edit.new_room(:a),
      Refusal.too_many_stops,
    ),
    (
      "A1 A1 A1 A1 A1 A1 A1 A1 A1 A1 A1 A1 A1 A1 A1 A1",
      1,
      Edit.visit_again(:a),
      Refusal.too_many_stops,
    ),
    ("A16 A16 A16 A16", 1, Edit.new_room(:a), Refusal.lap_too_long),
    ("A16 A16 A16 A16", 1, Edit.visit_again(:a), Refusal.lap_too_long),
    ("A1 A15 A16 A16 A16", 1, Edit.set_bars(2), Refusal.lap_too_long),
    ("A3", 1, Edit.remove, Refusal.only_stop),
    ("A1 A2", 1, Edit.move_earlier, Refusal.already_first),
    ("A3", 1, Edit.move_later, Refusal.already_last),
  )
  before = route_of(stops, List.filled_by(rooms, marked))
  var route = copy before
  expect route.apply(0, change) fails found and found == refusal
  expect route == before
}
