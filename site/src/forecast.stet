// Works out when a song repeats. Bars are counted from 0, and every drummer starts uncharged.
import ./bar {
  Marks, Walk, after_steps, fires, leftovers, mark_knobs, steps_alike, unmark_fired, walk,
}
import ./charge { Charges, is_grounding_of, no_charges, shuffle, shuffles_alike }
import ./room { Drum, Phase, Room, Step, Turn, lane_count, locks_alike, phase_of, steps_per_bar }
import ./route { RoomLetter, Route }

// How many bars the forecast looks ahead. Some songs take millions to come round.
pub const horizon = 999

// The carpet, knobs and wires that a bar is played on.
pub spec fn played_in(route: Route, bar: Int) -> Room {
  route.room(route.letter_in(bar.floor_mod(route.lap())))
}

spec fn phase_in(bar: Int) -> Phase { bar.floor_mod(4) }

pub spec fn ends_grounded(route: Route, bar: Int) -> Bool {
  route.is_grounded(bar.floor_mod(route.lap()))
}

// What the drummers carry into a bar, found by playing every bar before it.
pub spec fn carried_into(route: Route, bar: Int) -> Charges {
  claim if bar == 0 {
    every charge in result { charge == 0 }
  }

  if bar <= 0 or ends_grounded(route, bar - 1) { return no_charges }
  leftovers(played_in(route, bar - 1), phase_in(bar - 1), carried_into(route, bar - 1))
}

// Whether two bars start at the same place in the route and in the knobs' turns, with the same
// charge in every lane.
pub spec fn start_alike(route: Route, one: Int, other: Int) -> Bool {
  one % route.lap() == other % route.lap()
    and one % route.turn_cycle() == other % route.turn_cycle()
    and carried_into(route, one) == carried_into(route, other)
}

fn left_by(route: Route, bar: Size, start: Charges) -> Charges {
  claim if start == carried_into(route, bar) { result == carried_into(route, bar + 1) }

  if route.is_grounded(bar) {
    no_charges
  } else {
    leftovers(route.room(route.letter_in(bar)), phase_of(bar), start)
  }
}

// The first `lead_in` bars are played once, and the next `length` bars go round for ever.
pub data Repeat { lead_in: Int, length: Int }

pub type Forecast {
  pub readonly route: Route,
  // What's carried into each bar, up to the repeat or the horizon.
  starts: List<Charges>,
  // The bar that starts just as the one after the last would.
  returns_to: Int?,
}
  claim 1 <= @starts.size <= horizon
  claim every bar in 0..@starts.size { @starts[bar] == carried_into(@route, bar) }
  claim every later in 0..@starts.size {
    every earlier in 0..later { not start_alike(@route, earlier, later) }
  }
  claim if @returns_to is some(bar) {
    0 <= bar < @starts.size and start_alike(@route, bar, @starts.size)
  } else {
    @starts.size == horizon and every bar in 0..horizon { not start_alike(@route, bar, horizon) }
  }

pub fn Forecast.new(take route: Route) -> Forecast {
  claim result.route == route
  claim terminates

  turn_cycle = route.turn_cycle()
  var starts: List<Charges> = [no_charges]
  loop {
    decreases horizon - starts.size

    // Each start is the true one, and no two bars so far have started alike.
    invariant every bar in 0..starts.size { starts[bar] == carried_into(route, bar) }
    invariant every later in 0..starts.size {
      every earlier in 0..later { not start_alike(route, earlier, later) }
    }

    next = left_by(route, starts.size - 1, starts[starts.size - 1])
    returns_to = find_alike(starts, next, route.lap(), turn_cycle)
    if returns_to is not none or starts.size == horizon {
      return Forecast { route, starts, returns_to }
    }

    starts.push(next)
  }
}

// An earlier bar that's at the same place in its lap and in the turns as the next one, and has the
// same start.
fn find_alike(starts: [Charges], next: Charges, lap: Size, turn_cycle: Size) -> Int? {
  require lap >= 1 and turn_cycle >= 1
  claim if result is some(bar) {
    0 <= bar < starts.size
      and bar % lap == starts.size % lap
      and bar % turn_cycle == starts.size % turn_cycle
      and starts[bar] == next
  } else {
    every bar in 0..starts.size {
      bar % lap != starts.size % lap
        or bar % turn_cycle != starts.size % turn_cycle
        or starts[bar] != next
    }
  }

  (place, place_in_turns) = (starts.size % lap, starts.size % turn_cycle)
  for bar, start in starts {
    if bar % lap == place and bar % turn_cycle == place_in_turns and start == next { return bar }
  }

  none
}

pub fn Forecast.repeat(self) -> Repeat? {
  // A repeat is reported only if the place in the route, the place in the turns and every lane's
  // leftover charge match.
  claim if result is some(found) {
    found.lead_in >= 0
      and found.length >= 1
      and start_alike(@route, found.lead_in + found.length, found.lead_in)
  }

  // If there's a repeat within 999 bars, the first one is reported.
  claim every later in 0..=999 {
    every earlier in 0..later {
      if start_alike(@route, earlier, later) {
        result is some(found) and found.lead_in + found.length <= later
      }
    }
  }

  lead_in = try @returns_to
  Repeat { lead_in, length: @starts.size - lead_in }
}

// How many bars pass before the repeat or the horizon.
pub fn Forecast.bar_count(self) -> Int {
  claim result == if @repeat() is some(found) { found.lead_in + found.length } else { horizon }

  @starts.size
}

// The first bar that's known to play just as this one does.
pub fn Forecast.first_like(self, bar: Size) -> Size {
  claim start_alike(@route, result, bar)

  // It's always one of the preview's bars, unless there's no repeat to go round.
  claim if @repeat() is none or bar < @bar_count() { result == bar } else { result < @bar_count() }

  found = @repeat() else return bar
  var first = bar
  while first >= @starts.size {
    first -= found.length
    proof repeats_for_ever(@route, found, first)
  }

  first
}

// What the drummers carry into any bar, even one past the horizon.
pub fn Forecast.start_of(self, bar: Size) -> Charges {
  // Going round the loop never makes up charge or loses any.
  claim result == carried_into(@route, bar)

  wanted = @first_like(bar)
  known = min(wanted, @starts.size - 1)
  var charges = @starts[known]
  for played in known..wanted { charges = left_by(@route, played, charges) }

  charges
}

// Each drummer's walk through a bar.
pub fn Forecast.walks_in(self, bar: Size) -> List<Walk> {
  spec room = played_in(@route, bar)
  spec phase = phase_in(bar)
  spec start = carried_into(@route, bar)

  claim result.size == lane_count
  claim every lane in 0..lane_count {
    result[lane].total.carried_in == carried_into(@route, bar)[lane]
      and result[lane].total.stored == carried_into(@route, bar + 1)[lane]
  }

  // A grounded bar drains all that it would have left, and no other loses any to grounding.
  claim every lane in 0..lane_count {
    result[lane].total.grounded
      == if ends_grounded(@route, bar) { leftovers(room, phase, start)[lane] } else { 0 }
  }

  // Every step that's played or drawn keeps the rules for carpet, knobs and wires.
  claim every drum: Drum {
    every step in 0..steps_per_bar {
      account = shuffle(room, phase, step, after_steps(room, phase, start, step), drum)
      played = result[Int(drum)].steps[step]
      if step == 15 and ends_grounded(@route, bar) {
        is_grounding_of(account, played)
      } else {
        played == account
      }
    }
  }

  (charges, letter, is_grounded) = (@start_of(bar), @route.letter_in(bar), @route.is_grounded(bar))
  prove letter == @route.letter_in(bar.floor_mod(@route.lap())) and phase_of(bar) == phase
  prove is_grounded == ends_grounded(@route, bar)
  Drum.all.map(
    drum => walk(@route.room(letter), phase_of(bar), charges, drum, is_grounded: is_grounded)
  )
}

// Whether there's a knob here that fires in none of the first `bars` bars.
spec fn is_idle_until(route: Route, letter: RoomLetter, drum: Drum, step: Step, bars: Int) -> Bool {
  route.rooms[Int(letter)] is some(room)
    and room.tile(drum, step).knob is not none
    and every bar in 0..bars {
      route.letter_in(bar.floor_mod(route.lap())) != letter
        or not fires(room, phase_in(bar), carried_into(route, bar), drum, step)
    }
}

// The knobs of a room that fire in none of the preview's bars.
pub fn Forecast.idle_knobs(self, letter: RoomLetter) -> Marks {
  require @route.has(letter)
  claim every drum: Drum {
    every step in 0..steps_per_bar {
      result[Int(drum)][step] == is_idle_until(@route, letter, drum, step, @bar_count())
    }
  }

  room = @route.room(letter)
  var idle = mark_knobs(room)
  for bar, start in @starts {
    invariant every drum: Drum {
      every step in 0..steps_per_bar {
        idle[Int(drum)][step] == is_idle_until(@route, letter, drum, step, bar)
      }
    }

    if @route.letter_in(bar) == letter and idle.any(lane => lane.has(true)) {
      unmark_fired(edit idle, room, phase_of(bar), start)
    }
  }

  idle
}

// Each turn as README.md gives it, with a bar's number counted from 1. The code goes by room.stet's
// own table, so a slip in either one fails `keeps_turns`.
pub spec fn is_in_turn(turn: Turn, number: Int) -> Bool {
  match turn {
    :every_bar => true
    :odd_bars => number % 2 == 1
    :even_bars => number % 2 == 0
    :first_of_four => number % 4 == 1
    :last_of_four => number % 4 == 0
  }
}

// In any bar that's played or drawn, a knob fires exactly when it's in its turn and paid for, and
// nothing sounds without a knob.
pub proof fn keeps_turns(forecast: Forecast, bar: Size, drum: Drum, step: Step) {
  spec account = forecast.walks_in(bar)[Int(drum)].steps[step]
  claim if played_in(forecast.route, bar).tile(drum, step).knob is some(knob) {
    is_paid_for = account.carried_in + account.gathered >= knob.gap
    knob.is_locked(phase_of(bar)) != is_in_turn(knob.turn, bar + 1)
      and account.sparked
        == if is_in_turn(knob.turn, bar + 1) and is_paid_for { knob.gap } else { 0 }
  } else {
    account.sparked == 0
  }
}

// From its lead-in on, a song plays each bar just as it does the one that's a loop later.
pub proof fn plays_the_same_for_ever(forecast: Forecast, bar: Size, later: Size) {
  require forecast.repeat() is some(found) and bar >= found.lead_in and later == bar + found.length
  claim start_alike(forecast.route, later, bar)
  claim forecast.route.locate(later) == forecast.route.locate(bar)
  claim forecast.route.letter_in(later) == forecast.route.letter_in(bar)
  claim locks_alike(played_in(forecast.route, bar), phase_of(later), phase_of(bar))
  claim every drum: Drum {
    every step in 0..steps_per_bar {
      forecast.walks_in(later)[Int(drum)].steps[step]
        == forecast.walks_in(bar)[Int(drum)].steps[step]
    }
  }

  if forecast.repeat() is some(found) { repeats_for_ever(forecast.route, found, bar) }
  turns_come_round(forecast.route, later, bar)
  (room, start) = (played_in(forecast.route, bar), carried_into(forecast.route, bar))
  (one, other) = (phase_in(later), phase_in(bar))
  prove every drum: Drum {
    every step in 0..steps_per_bar {
      shuffle(room, one, step, after_steps(room, one, start, step), drum)
        == shuffle(room, other, step, after_steps(room, other, start, step), drum)
    }
  } by {
    steps_alike(room, one, other, start, step)
    shuffles_alike(room, one, other, step, after_steps(room, one, start, step))
  }
}

// Bars that are at the same place in the turns have the same locks.
pub proof fn turns_come_round(route: Route, one: Int, other: Int) {
  require one >= 0 and other >= 0 and one % route.turn_cycle() == other % route.turn_cycle()
  claim locks_alike(played_in(route, other), phase_in(one), phase_in(other))
}

// Once the places and the leftovers have matched, so do those of every later bar.
proof fn repeats_for_ever(route: Route, found: Repeat, bar: Int) {
  require 0 <= found.lead_in <= bar and found.length >= 1
  require start_alike(route, found.lead_in + found.length, found.lead_in)
  claim start_alike(route, bar + found.length, bar)

  if bar == found.lead_in { return }
  (last, last_again) = (bar - 1, bar - 1 + found.length)
  repeats_for_ever(route, found, last)
  turns_come_round(route, last_again, last)
  steps_alike(
    played_in(route, last),
    phase_in(last_again),
    phase_in(last),
    carried_into(route, last),
    steps_per_bar,
  )
}
