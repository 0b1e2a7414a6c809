// How charge moves in one step. Every drummer gathers from the carpet and sparks if that pays for
// the gap. Only then do the wires act, so no lane goes first and a ring of wires can't run away.
import ./room { Drum, Effect, Phase, Room, Step, Tile, lane_count, locks_alike }

// The most that a drummer can carry from one step to the next. The rest drains into the floor.
// Without a limit, a lane that gathers more than it spends would never repeat.
pub const capacity = 24

pub type Charge = Int where 0 <= it <= capacity
pub type Charges = [Charge; lane_count]

pub const no_charges: Charges = [0; lane_count]

// Where one drummer's charge came from and went, over a step or a run of steps.
pub type Account {
  pub readonly carried_in: Charge,
  pub readonly gathered: Int = 0,
  pub readonly wired_in: Int = 0,
  pub readonly sparked: Int = 0,
  pub readonly drained: Int = 0,
  pub readonly stored: Charge,
  // Two parts of what's drained. The rest went down a wire.
  pub readonly overflowed: Int = 0,
  pub readonly grounded: Int = 0,
}
  claim @carried_in + @gathered + @wired_in == @stored + @sparked + @drained
  claim @gathered >= 0 and @wired_in >= 0 and @sparked >= 0 and @drained >= 0
  claim @overflowed >= 0 and @grounded >= 0 and @overflowed + @grounded <= @drained

// An account in which nothing has happened yet.
pub fn Account.new(charge: Charge) -> Account { Account { carried_in: charge, stored: charge } }

pub fn Account.followed_by(self, next: Account) -> Account {
  proved require next.carried_in == @stored

  Account {
    carried_in: @carried_in,
    gathered: @gathered + next.gathered,
    wired_in: @wired_in + next.wired_in,
    sparked: @sparked + next.sparked,
    drained: @drained + next.drained,
    stored: next.stored,
    overflowed: @overflowed + next.overflowed,
    grounded: @grounded + next.grounded,
  }
}

pub fn Account.drained_by_wire(self) -> Int { @drained - @overflowed - @grounded }

// Grounding drains all that the drummer would have kept, and changes nothing else.
pub spec fn is_grounding_of(was: Account, now: Account) -> Bool {
  now.stored == 0
    and now.drained == was.drained + was.stored
    and now.grounded == was.grounded + was.stored
    and (now.carried_in, now.gathered, now.wired_in, now.sparked, now.overflowed)
      == (was.carried_in, was.gathered, was.wired_in, was.sparked, was.overflowed)
}

pub fn Account.then_grounded(self) -> Account {
  claim is_grounding_of(self, result)

  Account { ..self, drained: @drained + @stored, grounded: @grounded + @stored, stored: 0 }
}

// What a drummer who arrives with this charge spends on the tile's doorknob, which is 0 if there's
// no spark.
fn spark_cost(tile: Tile, phase: Phase, charge: Charge) -> Int {
  knob = tile.knob else return 0
  if knob.gap <= charge + tile.pile and not knob.is_locked(phase) { knob.gap } else { 0 }
}

// The total of the wires with this effect that lead to `drum` from a lane that sparks.
fn wired_total(
  room: Room,
  phase: Phase,
  step: Step,
  charges: Charges,
  drum: Drum,
  effect: Effect,
) -> Int {
  claim result >= 0

  room.wires.sum(wire => {
    is_live = wire.to == drum
      and wire.effect == effect
      and spark_cost(room.tile(wire.from, step), phase, charges[Int(wire.from)]) > 0
    if is_live { wire.amount } else { 0 }
  })
}

// Whether this drummer is at a knob that isn't locked, with enough in hand to pay for its gap.
spec fn can_pay(room: Room, phase: Phase, step: Step, charges: Charges, drum: Drum) -> Bool {
  tile = room.lanes[Int(drum)][step]
  tile.knob is some(knob)
    and not knob.is_locked(phase)
    and charges[Int(drum)] + tile.pile >= knob.gap
}

// What the wires into a lane are set to move, counting only those whose own lane sparks.
spec fn triggered(
  room: Room,
  phase: Phase,
  step: Step,
  charges: Charges,
  to: Drum,
  effect: Effect,
) -> Int {
  room.wires
    .filter(
      wire => wire.to == to
        and wire.effect == effect
        and can_pay(room, phase, step, charges, wire.from)
    )
    .sum(wire => wire.amount)
}

// One drummer's step, given what every drummer arrived with.
pub fn shuffle(room: Room, phase: Phase, step: Step, charges: Charges, drum: Drum) -> Account {
  spec here = room.lanes[Int(drum)][step]
  spec in_hand = charges[Int(drum)] + here.pile
  spec given = triggered(room, phase, step, charges, drum, :charges)
  spec taken = triggered(room, phase, step, charges, drum, :drains)

  claim result.carried_in == charges[Int(drum)] and result.gathered == here.pile

  // A knob fires exactly when it's in its turn and its gap can be paid for, and it costs just that.
  claim result.sparked
    == if here.knob is some(knob) and not knob.is_locked(phase) and in_hand >= knob.gap {
      knob.gap
    } else {
      0
    }

  claim (result.sparked > 0) == can_pay(room, phase, step, charges, drum)

  // Each wire moves exactly its amount when its lane sparks. A drain stops at nothing left, and
  // what's then over 24 units goes into the floor.
  claim result.wired_in == given
  claim result.stored == min(24, max(0, in_hand - result.sparked + given - taken))
  claim result.drained_by_wire() == min(taken, in_hand - result.sparked + given)
  claim result.grounded == 0

  // The last three follow from those, and stay because they name the harm and not the rule. A slip
  // that's made in both the code and an exact claim, or in `triggered`, would still break them.
  //
  // Nobody sparks on credit, even if a wire is about to pay it back.
  claim result.sparked <= in_hand

  // Charge doesn't turn up, or go missing while there's room for it, without a wire and a spark at
  // its other end.
  claim if result.wired_in != 0 {
    any wire in room.wires {
      wire.to == drum and wire.effect == :charges and can_pay(room, phase, step, charges, wire.from)
    }
  }

  claim if result.drained != 0 and result.stored != capacity {
    any wire in room.wires {
      wire.to == drum and wire.effect == :drains and can_pay(room, phase, step, charges, wire.from)
    }
  }

  tile = room.tile(drum, step)
  carried_in = charges[Int(drum)]
  sparked = spark_cost(tile, phase, carried_in)
  wired_in = wired_total(room, phase, step, charges, drum, :charges)
  held = carried_in + tile.pile - sparked + wired_in
  left = max(0, held - wired_total(room, phase, step, charges, drum, :drains))
  stored = min(left, capacity)
  (drained, overflowed) = (held - stored, left - stored)
  Account { carried_in, gathered: tile.pile, wired_in, sparked, drained, stored, overflowed }
}

// A locked knob costs nobody anything, and sets nothing off: every drummer's step goes just as it
// would if the knob weren't there.
pub proof fn locked_is_as_bare(
  room: Room,
  phase: Phase,
  step: Step,
  charges: Charges,
  lane: Drum,
  drum: Drum,
) {
  require room.tile(lane, step).knob is some(knob) and knob.is_locked(phase)
  claim shuffle(room, phase, step, charges, drum)
    == shuffle(without_knob(room, lane, step), phase, step, charges, drum)

  bare = without_knob(room, lane, step)
  prove every other: Drum {
    can_pay(room, phase, step, charges, other) == can_pay(bare, phase, step, charges, other)
  }

  prove every effect: Effect {
    triggered(room, phase, step, charges, drum, effect)
      == triggered(bare, phase, step, charges, drum, effect)
  }
}

spec fn without_knob(room: Room, drum: Drum, step: Step) -> Room {
  var bare = room
  bare.lanes[Int(drum)][step].knob = none
  bare
}

// The phase matters to a step only through its locks.
pub proof fn shuffles_alike(room: Room, one: Phase, other: Phase, step: Step, charges: Charges) {
  require locks_alike(room, one, other)
  claim every drum: Drum {
    shuffle(room, one, step, charges, drum) == shuffle(room, other, step, charges, drum)
  }
}
