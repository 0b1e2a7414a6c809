import ./charge { no_charges }
import ./room { Wire }

test "the remainder is carried into the next bar, and moves its hits" {
  var room = Room {}
  room.lay(:tom, "1111111111111111", [(3, 6), (7, 6), (11, 6), (15, 6)])

  expect walk(room, 0, no_charges, :tom).hits() == [7, 11]
  carried = leftovers(room, 0, no_charges)
  expect carried == [0, 0, 0, 4, 0]
  expect walk(room, 0, carried, :tom).hits() == [3, 7, 15]
}

test "a bar's account adds up its steps" {
  var room = Room {
    wires: [
      Wire { from: :kick, to: :hat, effect: :charges, amount: 3 },
      Wire { from: :bell, to: :hat, effect: :drains, amount: 5 },
    ],
  }

  room.lay(:kick, "1000000010000000", [(0, 1), (8, 1)])
  room.lay(:bell, "0000000000001000", [(12, 1)])
  room.lay(:hat, "0440000000000071", [(4, 7)])

  expect walk(room, 0, [0, 0, 2, 0, 0], :hat).total is Account {
    carried_in: 2,
    gathered: 16,
    wired_in: 6,
    sparked: 7,
    drained: 5,
    stored: 12,
    overflowed: 0,
    grounded: 0,
  }
}

test "grounding drains what's left after the last step's spark and wires" {
  var room = Room { wires: [Wire { from: :kick, to: :snare, effect: :charges, amount: 3 }] }
  room.lay(:kick, "0000000000000005", [(15, 2)])

  expect walk(room, 0, [3, 3, 0, 0, 0], :kick, is_grounded: true).total
    is Account { carried_in: 3, gathered: 5, sparked: 2, drained: 6, grounded: 6, stored: 0, .. }
  snare = walk(room, 0, [3, 3, 0, 0, 0], :snare, is_grounded: true)
  expect snare.steps[14].stored == 3
  expect snare.total is Account { carried_in: 3, wired_in: 3, drained: 6, stored: 0, .. }
}
