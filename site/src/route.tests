// Room A for 2 bars, room C for 3 that are grounded, and A again for 1.
fn there_and_back() -> Route {
  rooms: Rooms = [Groove {}, none, Groove {}, none, none, none, none, none]
  stops: List<Stop> = [
    Stop { room: :a, bars: 2 },
    Stop { room: :c, bars: 3, is_grounded: true },
    Stop { room: :a },
  ]
  Route.of(rooms, stops) else panic("that's a route")
}

test "each stop is played for its bars, and then the lap starts again" {
  route = there_and_back()
  expect route.lap() == 6 and [0, 1, 2].map(stop => route.first_bar(stop)) == [0, 2, 5]
  expect List.filled_by(13, bar => route.room_in(bar).letter).join("") == "AACCCAAACCCAA"
  expect List.filled_by(13, bar => bar).filter(bar => route.is_grounded(bar)) == [4, 10]
  expect route.position_of(9) == Position { stop: 1, bar: 1 }
}

test "a route needs a room for each stop, a stop for each room, and to be within the limits" {
  rooms = Route(Groove {}).rooms
  expect Route.of(copy rooms, List.filled(16, Stop { room: :a, bars: 4 })) is not none
  expect Route.of(copy rooms, List.filled(17, Stop { room: :a })) is none
  expect Route.of(copy rooms, List.filled(5, Stop { room: :a, bars: 13 })) is none
  expect Route.of(copy rooms, [Stop { room: :a }, Stop { room: :b }]) is none
  expect Route.of(there_and_back().rooms, [Stop { room: :a }]) is none
  expect Route.of([none; 8], []) is none
}
