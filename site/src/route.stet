// A song's rooms, and the order that they're walked in. Bars and stops are counted from 0.
import ./room { Room, Turn }

pub const max_rooms = 8
pub const max_stops = 16
pub const max_stop_bars = 16
pub const max_lap = 64

// What a room is called. It keeps its letter for as long as it's in the song.
pub table RoomLetter | label: Str {
  a                  | "A"
  b                  | "B"
  c                  | "C"
  d                  | "D"
  e                  | "E"
  f                  | "F"
  g                  | "G"
  h                  | "H"
}

pub type Bars = Int where 1 <= it <= max_stop_bars

pub data Stop { letter: RoomLetter, bars: Bars = 1, is_grounded: Bool = false }

// A slot for each letter, which has its room, or none if the letter is free.
pub type Rooms = [Room?; max_rooms]

fn visits(stops: [Stop], letter: RoomLetter) -> Bool { stops.any(stop => stop.letter == letter) }

fn bars_in(stops: [Stop]) -> Int {
  claim result >= stops.size

  stops.sum(stop => stop.bars)
}

pub type Route { pub readonly rooms: Rooms, pub readonly stops: List<Stop> }
  claim 1 <= @stops.size <= 16 and bars_in(@stops) <= 64
  // Every stop has a room, and every room has a stop.
  claim every letter: RoomLetter { (@rooms[Int(letter)] is not none) == visits(@stops, letter) }

// Room A for one bar.
pub fn Route.new(take room: Room) -> Route {
  Route { rooms: [room, none, none, none, none, none, none, none], stops: [Stop { letter: :a }] }
}

// Returns none if these don't make a route.
pub fn Route.of(take rooms: Rooms, take stops: List<Stop>) -> Route? {
  if not (1 <= stops.size <= max_stops) or bars_in(stops) > max_lap { return none }
  if RoomLetter.all.any(letter => (rooms[Int(letter)] is not none) != visits(stops, letter)) {
    return none
  }

  Route { rooms, stops }
}

pub fn Route.has(self, letter: RoomLetter) -> Bool { @rooms[Int(letter)] is not none }

pub fn Route.room(self, letter: RoomLetter) -> read Room {
  require @has(letter)

  @rooms[Int(letter)] else panic("that letter is free")
}

pub fn Route.set_room(edit self, letter: RoomLetter, take room: Room) {
  require @has(letter)
  claim @rooms[Int(letter)] == old room and @stops == old @stops

  // Editing one room never changes another.
  claim every other: RoomLetter {
    other == letter or @rooms[Int(other)] == (old @rooms)[Int(other)]
  }

  @rooms[Int(letter)] = room
}

// How many bars a lap has.
pub fn Route.lap(self) -> Int {
  claim 1 <= result <= 64

  bars_in(@stops)
}

fn Route.has_turn(self, turn: Turn) -> Bool {
  @rooms.any(slot => slot is some(room) and room.has_turn(turn))
}

spec fn needs_cycle(room: Room, bars: Int) -> Bool {
  any lane in room.lanes {
    any tile in lane {
      tile.knob is some(knob) and match knob.turn {
        :every_bar => bars == 1
        :odd_bars | :even_bars => bars == 2
        :first_of_four | :last_of_four => bars == 4
      }
    }
  }
}

// How many bars it takes for every knob's turn to come round.
pub fn Route.turn_cycle(self) -> Int {
  // It's no longer than some knob needs, so a song without turns repeats as soon as it ever did.
  claim result == 1 or any slot in @rooms { slot is some(room) and needs_cycle(room, result) }

  if @has_turn(:first_of_four) or @has_turn(:last_of_four) { return 4 }
  if @has_turn(:odd_bars) or @has_turn(:even_bars) { 2 } else { 1 }
}

// Where a stop begins, in the first lap.
pub fn Route.first_bar(self, stop: Size) -> Size { bars_in(@stops[..stop]) }

// The first stop whose room is new, or has something else in it than it had.
pub fn Route.first_changed_stop(self, was: Route) -> Size? {
  @stops.find_where(stop => @rooms[Int(stop.letter)] != was.rooms[Int(stop.letter)])
}

// Where a bar of the song falls in the route: its stop, and which of that stop's bars it is.
pub data BarInStop { stop: Size, bar: Size }

pub fn Route.locate(self, bar: Size) -> BarInStop { @locate_in_lap(bar % @lap()) }

pub fn Route.locate_in_lap(self, bar: Size) -> BarInStop {
  require bar < @lap()
  claim result.stop < @stops.size and result.bar < @stops[result.stop].bars
  claim bars_in(@stops[..result.stop]) + result.bar == bar

  var stop = 0, left = bar
  while left >= @stops[stop].bars {
    invariant 0 <= stop < @stops.size and left >= 0 and bars_in(@stops[..stop]) + left == bar

    left -= @stops[stop].bars
    stop += 1
  }

  BarInStop { stop, bar: left }
}

pub fn Route.letter_in(self, bar: Size) -> RoomLetter {
  claim any at, stop in @stops {
    stop.letter == result
      and bars_in(@stops[..at]) <= bar % @lap() < bars_in(@stops[..at]) + stop.bars
  }

  @stops[@locate(bar).stop].letter
}

// Only the last bar of a grounded stop is.
pub fn Route.is_grounded(self, bar: Size) -> Bool {
  claim result == any at, stop in @stops {
    stop.is_grounded and bar % @lap() + 1 == bars_in(@stops[..at]) + stop.bars
  }

  found = @locate(bar)
  @stops[found.stop].is_grounded and found.bar + 1 == @stops[found.stop].bars
}

pub type Edit =
  | new_room(copy_of: RoomLetter)
  | visit_again(RoomLetter)
  | set_bars(Bars)
  | set_grounded(Bool)
  | move_earlier
  | move_later
  | remove

pub table Refusal | reason: Text {
  no_free_letter  | "A song can have up to {max_rooms} rooms. Remove all of a room's stops to free its letter."
  too_many_stops  | "A route can have up to {max_stops} stops. Remove one first."
  lap_too_long    | "A lap can have up to {max_lap} bars, and that would make it longer."
  only_stop       | "A route needs a stop, and this is its only one."
  already_first   | "This stop is already the first."
  already_last    | "This stop is already the last."
}

// Makes an edit at a stop, and returns the stop to go to.
pub fn Route.apply(edit self, at: Size, change: Edit) -> Size {
  require at < @stops.size
  require if change is :new_room(letter) | :visit_again(letter) { @has(letter) }
  claim if fails { identical(self, old self) } else { result < @stops.size }

  // An edit is refused only if it would pass a limit, and otherwise does just what it says.
  spec was = old @stops
  spec is_full = was.size == 16 or bars_in(was) == 64
  claim fails == match change {
    :new_room(_) => is_full or not (old @rooms).has(none)
    :visit_again(_) => is_full
    :set_bars(bars) => bars_in(was) - was[at].bars + bars > 64
    :set_grounded(_) => false
    :move_earlier => at == 0
    :move_later => at == was.size - 1
    :remove => was.size == 1
  }

  claim fails or match change {
    :new_room(original) => result == at + 1
      and @stops.without(result) == was
      and @stops[result] is Stop { letter, bars: 1, is_grounded: false }
      and (old @rooms).find(none) == Int(letter)
      and @rooms[Int(letter)] == (old @rooms)[Int(original)]
    :visit_again(letter) => result == was.size and @stops == was + [Stop { letter }]
    :set_bars(bars) => result == at and @stops == was.with_item_at(at, Stop { ..was[at], bars })
    :set_grounded(is_grounded) =>
      result == at and @stops == was.with_item_at(at, Stop { ..was[at], is_grounded })
    :move_earlier | :move_later => result == (if change == :move_later { at + 1 } else { at - 1 })
      and @stops == was.with_item_at(at, was[result]).with_item_at(result, was[at])
    :remove => result == max(0, at - 1) and @stops == was.without(at)
  }

  // No edit to the route changes what's in a room, or its letter.
  claim every letter: RoomLetter {
    not (@has(letter) and (old self).has(letter))
      or @rooms[Int(letter)] == (old @rooms)[Int(letter)]
  }

  match change {
    :new_room(original) => @add_room(at + 1, original)
    :visit_again(letter) => @add_visit(letter)
    :set_bars(bars) => @set_stop(at, Stop { ..@stops[at], bars })
    :set_grounded(is_grounded) => @set_stop(at, Stop { ..@stops[at], is_grounded })
    :move_earlier => if at == 0 { fail Refusal.already_first } else { @swap_stops(at, at - 1) }
    :move_later => if at + 1 == @stops.size {
      fail Refusal.already_last
    } else {
      @swap_stops(at, at + 1)
    }
    :remove => @remove_stop(at)
  }
}

fn Route.check_space_for_stop(self) {
  if @stops.size == max_stops { fail Refusal.too_many_stops }
  if @lap() == max_lap { fail Refusal.lap_too_long }
}

fn Route.add_room(edit self, at: Size, original: RoomLetter) -> Size {
  require at <= @stops.size and @has(original)

  letter = RoomLetter.all[@rooms.find(none) else fail Refusal.no_free_letter]
  @check_space_for_stop()
  @rooms[Int(letter)] = copy @rooms[Int(original)]
  @stops.insert(at, Stop { letter })
  at
}

fn Route.add_visit(edit self, letter: RoomLetter) -> Size {
  require @has(letter)

  @check_space_for_stop()
  @stops.push(Stop { letter })
  @stops.size - 1
}

fn Route.set_stop(edit self, at: Size, stop: Stop) -> Size {
  require at < @stops.size and stop.letter == @stops[at].letter

  if @lap() - @stops[at].bars + stop.bars > max_lap { fail Refusal.lap_too_long }
  @stops[at] = stop
  at
}

fn Route.swap_stops(edit self, from: Size, to: Size) -> Size {
  require from < @stops.size and to < @stops.size

  @stops.swap(from, to)
  to
}

// A room goes with its last stop.
fn Route.remove_stop(edit self, at: Size) -> Size {
  require at < @stops.size

  if @stops.size == 1 { fail Refusal.only_stop }
  letter = @stops.remove(at).letter
  if not visits(@stops, letter) { @rooms[Int(letter)] = none }
  max(0, at - 1)
}
