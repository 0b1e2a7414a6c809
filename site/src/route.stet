// A song's rooms, and the order that they're walked in. Bars and stops are counted from 0.
import ./groove { Groove }

pub const max_rooms = 8
pub const max_stops = 16
pub const max_stop_bars = 16
pub const max_lap = 64

pub table Room | letter: Str {
  a            | "A"
  b            | "B"
  c            | "C"
  d            | "D"
  e            | "E"
  f            | "F"
  g            | "G"
  h            | "H"
}

pub type Bars = Int where 1 <= it <= max_stop_bars

pub data Stop { room: Room, bars: Bars = 1, is_grounded: Bool = false }

// What's in each room, or none if its letter is free.
pub type Rooms = [Groove?; max_rooms]

fn visits(stops: [Stop], room: Room) -> Bool { stops.any(stop => stop.room == room) }

fn bars_in(stops: [Stop]) -> Int {
  claim result >= stops.size

  stops.sum(stop => stop.bars)
}

pub type Route { pub readonly rooms: Rooms, pub readonly stops: List<Stop> }
  claim 1 <= @stops.size <= 16 and bars_in(@stops) <= 64
  // Every stop has a room, and every room has a stop.
  claim every room: Room { (@rooms[Int(room)] is not none) == visits(@stops, room) }

// Room A for one bar.
pub fn Route.new(take groove: Groove) -> Route {
  Route { rooms: [groove, none, none, none, none, none, none, none], stops: [Stop { room: :a }] }
}

// Returns none if these don't make a route.
pub fn Route.of(take rooms: Rooms, take stops: List<Stop>) -> Route? {
  if not (1 <= stops.size <= max_stops) or bars_in(stops) > max_lap { return none }
  if Room.all.any(room => (rooms[Int(room)] is not none) != visits(stops, room)) { return none }
  Route { rooms, stops }
}

pub fn Route.has(self, room: Room) -> Bool { @rooms[Int(room)] is not none }

pub fn Route.groove(self, room: Room) -> read Groove {
  require @has(room)

  @rooms[Int(room)] else panic("that letter is free")
}

pub fn Route.set_groove(edit self, room: Room, take groove: Groove) {
  require @has(room)
  claim @rooms[Int(room)] == old groove and @stops == old @stops

  // Editing one room never changes another.
  claim every other: Room {
    other == room or @rooms[Int(other)] == (old @rooms)[Int(other)]
  }

  @rooms[Int(room)] = groove
}

// How many bars a lap has.
pub fn Route.lap(self) -> Int {
  claim 1 <= result <= 64

  bars_in(@stops)
}

// Where a stop begins, in the first lap.
pub fn Route.first_bar(self, stop: Size) -> Size { bars_in(@stops[..stop]) }

// A stop, and a bar within it.
pub data Position { stop: Size, bar: Size }

pub fn Route.position_of(self, bar: Size) -> Position { @position_in_lap(bar % @lap()) }

pub fn Route.position_in_lap(self, bar: Size) -> Position {
  require bar < @lap()
  claim result.stop < @stops.size and result.bar < @stops[result.stop].bars
  claim @first_bar(result.stop) + result.bar == bar

  var stop = 0, left = bar
  while left >= @stops[stop].bars {
    invariant 0 <= stop < @stops.size and left >= 0 and bars_in(@stops[..stop]) + left == bar

    left -= @stops[stop].bars
    stop += 1
  }

  Position { stop, bar: left }
}

pub fn Route.room_in(self, bar: Size) -> Room { @stops[@position_of(bar).stop].room }

// Only the last bar of a grounded stop is.
pub fn Route.is_grounded(self, bar: Size) -> Bool {
  position = @position_of(bar)
  @stops[position.stop].is_grounded and position.bar + 1 == @stops[position.stop].bars
}
