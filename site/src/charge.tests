import ./room { Wire }

// The kick has a doorknob that costs 5 on its first step, and the snare has one that costs 4.
fn two_knobs(take wires: List<Wire>) -> Room {
  var room = Room { wires }
  room.lay(:kick, "2000000000000000", [(0, 5)])
  room.lay(:snare, "1000000000000000", [(0, 4)])
  room
}

fn kick_to_snare(effect: Effect, amount: Int) -> Wire {
  Wire { from: :kick, to: :snare, effect, amount }
}

test "a knob fires at exactly its price, and the change is kept" {
  room = two_knobs([])
  expect shuffle(room, 0, 0, [2, 0, 0, 0, 0], :kick) is Account { sparked: 0, stored: 4, .. }
  expect shuffle(room, 0, 0, [3, 0, 0, 0, 0], :kick) is Account { sparked: 5, stored: 0, .. }
  expect shuffle(room, 0, 0, [9, 0, 0, 0, 0], :kick) is Account { sparked: 5, stored: 6, .. }
}

test "what a drummer can't hold is drained" {
  var room = Room {}
  room.set_pile(:hat, 3, 8)
  expect shuffle(room, 0, 3, [0, 0, 21, 0, 0], :hat) is Account { drained: 5, stored: 24, .. }
}

test "a wire acts only when its lane sparks, and too late for a knob on the same step" {
  room = two_knobs([kick_to_snare(:charges, 6)])
  expect shuffle(room, 0, 0, [2, 0, 0, 0, 0], :snare) is Account { wired_in: 0, stored: 1, .. }
  expect shuffle(room, 0, 0, [3, 0, 0, 0, 0], :snare) is Account { sparked: 0, stored: 7, .. }
}

test "a wire drains only what's left after the spark" {
  room = two_knobs([kick_to_snare(:drains, 6)])
  account = shuffle(room, 0, 0, [3, 5, 0, 0, 0], :snare)
  expect account is Account { sparked: 4, drained: 2, stored: 0, .. }
}

test "a wire can drain what another brings on the same step" {
  room = two_knobs([kick_to_snare(:drains, 4), kick_to_snare(:charges, 6)])
  account = shuffle(room, 0, 0, [3, 0, 0, 0, 0], :snare)
  expect account is Account { wired_in: 6, drained: 4, stored: 3, .. }
}

test "a wire, the limit and grounding each take their own part of what's drained" {
  account = shuffle(
    two_knobs([kick_to_snare(:drains, 2), kick_to_snare(:charges, 9)]),
    0,
    0,
    [3, 23, 0, 0, 0],
    :snare,
  ).then_grounded()
  expect account is Account { sparked: 4, drained: 29, overflowed: 3, grounded: 24, stored: 0, .. }
  expect account.drained_by_wire() == 2
}
