// How charge moves in one step. Every drummer gathers from the carpet and sparks if that pays for
// the gap. Only then do the wires act, so no lane goes first and a ring of wires can't run away.
import ./groove { Drum, Effect, Groove, Step, Tile, lane_count }

// The most that a drummer can carry from one step to the next. The rest drains into the floor.
// Without a limit, a lane that gathers more than it spends would never repeat.
pub const capacity = 24

pub type Charge = Int where 0 <= it <= capacity
pub type Charges = [Charge; lane_count]

pub const no_charges: Charges = [0; lane_count]

// Where one drummer's charge came from and went, over a step or a run of steps.
pub type Account {
  pub readonly carried_in: Charge,
  pub readonly gathered: Int = 0,
  pub readonly wired_in: Int = 0,
  pub readonly sparked: Int = 0,
  pub readonly drained: Int = 0,
  pub readonly stored: Charge,
}
  claim @carried_in + @gathered + @wired_in == @stored + @sparked + @drained
  claim @gathered >= 0 and @wired_in >= 0 and @sparked >= 0 and @drained >= 0

// An account in which nothing has happened yet.
pub fn Account.new(charge: Charge) -> Account { Account { carried_in: charge, stored: charge } }

pub fn Account.followed_by(self, next: Account) -> Account {
  proved require next.carried_in == @stored

  Account {
    carried_in: @carried_in,
    gathered: @gathered + next.gathered,
    wired_in: @wired_in + next.wired_in,
    sparked: @sparked + next.sparked,
    drained: @drained + next.drained,
    stored: next.stored,
  }
}

// What a drummer who arrives with this charge spends on the tile's doorknob, which is 0 if there's
// no spark.
fn spark_cost(tile: Tile, charge: Charge) -> Int {
  if tile.gap is some(gap) and gap <= charge + tile.pile { gap } else { 0 }
}

// The total of the wires with this effect that lead to `drum` from a lane that sparks.
fn wired_total(groove: Groove, step: Step, charges: Charges, drum: Drum, effect: Effect) -> Int {
  claim result >= 0

  groove.wires.sum(wire => {
    is_live = wire.to == drum
      and wire.effect == effect
      and spark_cost(groove.tile(wire.from, step), charges[Int(wire.from)]) > 0
    if is_live { wire.amount } else { 0 }
  })
}

// One drummer's step, given what every drummer arrived with.
pub fn shuffle(groove: Groove, step: Step, charges: Charges, drum: Drum) -> Account {
  spec here = groove.tile(drum, step)
  spec in_hand = charges[Int(drum)] + here.pile

  claim result.carried_in == charges[Int(drum)] and result.gathered == here.pile

  // A knob fires exactly when its gap can be paid for, and it costs just that.
  claim result.sparked == if here.gap is some(gap) and in_hand >= gap { gap } else { 0 }

  // Nobody sparks on credit, even if a wire is about to pay it back.
  claim result.sparked <= in_hand

  // Charge doesn't turn up without a wire to bring it, or go missing while there's room for it.
  claim if not groove.wires.any(wire => wire.to == drum and wire.effect == :charges) {
    result.wired_in == 0
  }

  claim if not groove.wires.any(wire => wire.to == drum and wire.effect == :drains) {
    result.drained == 0 or result.stored == capacity
  }

  tile = groove.tile(drum, step)
  carried_in = charges[Int(drum)]
  sparked = spark_cost(tile, carried_in)
  wired_in = wired_total(groove, step, charges, drum, :charges)
  held = carried_in + tile.pile - sparked + wired_in
  stored = (held - wired_total(groove, step, charges, drum, :drains)).clamp(0, capacity)
  Account { carried_in, gathered: tile.pile, wired_in, sparked, drained: held - stored, stored }
}
