// Works out when a groove repeats. Bars are counted from 0, and every drummer starts uncharged.
import ./bar { Walk, after_steps, leftovers, walk }
import ./charge { Charges, no_charges, shuffle }
import ./groove { Drum, Groove, lane_count, steps_per_bar }

// How many bars the forecast looks ahead. Some grooves take millions to come round.
pub const horizon = 999

// What the drummers carry into a bar, found by playing every bar before it.
pub spec fn carried_into(groove: Groove, bar: Int) -> Charges {
  claim if bar == 0 {
    every charge in result { charge == 0 }
  }

  if bar <= 0 { no_charges } else { leftovers(groove, carried_into(groove, bar - 1)) }
}

// The first `lead_in` bars are played once, and the next `length` bars go round for ever.
pub data Repeat { lead_in: Int, length: Int }

pub type Forecast {
  pub readonly groove: Groove,
  // What's carried into each bar, up to the repeat or the horizon.
  starts: List<Charges>,
  // The bar whose start is matched by the last one's leftovers.
  returns_to: Int?,
}
  claim 1 <= @starts.size <= horizon
  claim every bar in 0..@starts.size { @starts[bar] == carried_into(@groove, bar) }
  claim every later in 0..@starts.size {
    every earlier in 0..later { @starts[earlier] != @starts[later] }
  }
  claim if @returns_to is some(bar) {
    0 <= bar < @starts.size and @starts[bar] == carried_into(@groove, @starts.size)
  } else {
    @starts.size == horizon and not @starts.has(carried_into(@groove, horizon))
  }

pub fn Forecast.new(take groove: Groove) -> Forecast {
  claim result.groove == groove
  claim terminates

  var starts: List<Charges> = [no_charges]
  loop {
    invariant 1 <= starts.size <= horizon
    invariant every bar in 0..starts.size { starts[bar] == carried_into(groove, bar) }
    invariant every later in 0..starts.size {
      every earlier in 0..later { starts[earlier] != starts[later] }
    }

    next = leftovers(groove, starts[starts.size - 1])
    returns_to = starts.find(next)
    if returns_to is not none or starts.size == horizon {
      return Forecast { groove, starts, returns_to }
    }

    starts.push(next)
  }
}

pub fn Forecast.repeat(self) -> Repeat? {
  // A repeat is reported only if every lane's leftover charge matches.
  claim if result is some(found) {
    found.lead_in >= 0
      and found.length >= 1
      and carried_into(@groove, found.lead_in + found.length)
        == carried_into(@groove, found.lead_in)
  }

  // If there's a repeat within 999 bars, the first one is reported.
  claim every later in 0..=999 {
    every earlier in 0..later {
      if carried_into(@groove, earlier) == carried_into(@groove, later) {
        result is some(found) and found.lead_in + found.length <= later
      }
    }
  }

  lead_in = try @returns_to
  Repeat { lead_in, length: @starts.size - lead_in }
}

// How many bars pass before the repeat or the horizon.
pub fn Forecast.bar_count(self) -> Int {
  claim result == if @repeat() is some(found) { found.lead_in + found.length } else { horizon }

  @starts.size
}

// The first bar that's known to play just as this one does.
pub fn Forecast.first_like(self, bar: Size) -> Size {
  claim carried_into(@groove, result) == carried_into(@groove, bar)

  // It's always one of the preview's bars, unless there's no repeat to go round.
  claim if @repeat() is none or bar < @bar_count() { result == bar } else { result < @bar_count() }

  found = @repeat() else return bar
  var first = bar
  while first >= @starts.size {
    first -= found.length
    proof repeats_for_ever(@groove, found, first)
  }

  first
}

// What the drummers carry into any bar, even one past the horizon.
pub fn Forecast.start_of(self, bar: Size) -> Charges {
  // Going round the loop never makes up charge or loses any.
  claim result == carried_into(@groove, bar)

  wanted = @first_like(bar)
  known = min(wanted, @starts.size - 1)
  var charges = @starts[known]
  for played in known..wanted {
    invariant charges == carried_into(@groove, played)

    charges = leftovers(@groove, charges)
  }

  charges
}

// Each drummer's walk through a bar.
pub fn Forecast.walks_in(self, bar: Size) -> List<Walk> {
  claim result.size == lane_count
  claim every lane in 0..lane_count {
    result[lane].total.carried_in == carried_into(@groove, bar)[lane]
      and result[lane].total.stored == carried_into(@groove, bar + 1)[lane]
  }

  // Every step that's played or drawn keeps the rules for carpet, knobs and wires.
  claim every drum: Drum {
    every step in 0..steps_per_bar {
      result[Int(drum)].steps[step]
        == shuffle(@groove, step, after_steps(@groove, carried_into(@groove, bar), step), drum)
    }
  }

  // In any bar that's played or drawn, nothing sounds without a knob and the charge to reach it.
  claim every lane in 0..lane_count {
    every step, account in result[lane].steps {
      account.sparked == 0
        or (@groove.lanes[lane][step].gap == account.sparked
          and account.sparked <= account.carried_in + account.gathered)
    }
  }

  start = @start_of(bar)
  Drum.all.map(drum => walk(@groove, start, drum))
}

// Once the leftovers have matched, so do those of every later bar.
proof fn repeats_for_ever(groove: Groove, found: Repeat, bar: Int) {
  require 0 <= found.lead_in <= bar and found.length >= 1
  require carried_into(groove, found.lead_in + found.length) == carried_into(groove, found.lead_in)
  claim carried_into(groove, bar + found.length) == carried_into(groove, bar)

  if bar > found.lead_in { repeats_for_ever(groove, found, bar - 1) }
}
