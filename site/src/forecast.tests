import ./bar { walk }
import ./groove { Drum, Gap, Pile, Step, Wire }

test "bare floors repeat every bar" {
  expect Forecast(Groove {}).repeat() == Repeat { lead_in: 0, length: 1 }
}

test "lanes that come round in 3 and 4 bars repeat together in 12" {
  var groove = Groove {}
  groove.lay(:kick, "1000000000000000", [(0, 3)])
  groove.lay(:bell, "1000000000000000", [(0, 4)])
  forecast = Forecast(groove)
  expect forecast.repeat() == Repeat { lead_in: 0, length: 12 }
  expect forecast.first_like(29) == 5
  expect forecast.start_of(29) == [2, 0, 0, 0, 1]
}

test "bars that sound the same aren't a repeat while charge is still building up" {
  var groove = Groove {}
  groove.lay(:kick, "5000000000000000", [(0, 3)])
  forecast = Forecast(groove)
  expect walk(groove, forecast.start_of(each(0..20)), :kick).hits() == [0]
  expect forecast.repeat() == Repeat { lead_in: 12, length: 1 }
}

test "a groove that's too long to forecast reports no repeat, and still plays on" {
  var groove = Groove {}
  groove.lay(:kick, "1000000000000000", [(0, 7)])
  groove.lay(:snare, "1000000000000000", [(0, 11)])
  groove.lay(:hat, "1000000000000000", [(0, 13)])
  forecast = Forecast(groove)
  expect forecast.repeat() is none
  expect forecast.start_of(1000) == [6, 10, 12, 0, 0]
  expect forecast.start_of(1001) == no_charges
}

// The rules written out plainly, a wire at a time. It returns the bar's hits.
fn model_bar(groove: Groove, edit held: List<Int>) -> List<(Drum, Int)> {
  var hits = List<(Drum, Int)>()
  for step in 0..16 {
    for lane, drum in Drum.all {
      held[lane] += groove.lanes[lane][step].pile
      if groove.lanes[lane][step].gap is some(gap) and held[lane] >= gap {
        held[lane] -= gap
        hits.push((drum, step))
      }
    }

    for wire in groove.wires {
      if not hits.has((wire.from, step)) { continue }
      held[Int(wire.to)] += if wire.effect == :charges { wire.amount } else { -wire.amount }
    }

    for edit charge in held { charge = min(max(charge, 0), 24) }
  }

  hits
}

test "every bar matches a plain model that never loops" (
  tiles: List<(Drum, Step, Pile, Gap?)>,
  wires: List<Wire>,
) {
  var groove = Groove { wires: wires[..min(wires.size, 8)] }
  for (drum, step, pile, gap) in tiles {
    groove.set_pile(drum, step, pile)
    groove.set_gap(drum, step, gap)
  }

  forecast = Forecast(groove)
  var held = List.filled(5, 0)
  for bar in 0..30 {
    start = forecast.start_of(bar)
    expect Drum.all.all(drum => start[Int(drum)] == held[Int(drum)])
    hits = model_bar(groove, edit held)
    for drum in Drum.all {
      expect walk(groove, start, drum).hits() == hits.filter(hit => hit.0 == drum).map(hit => hit.1)
    }
  }
}
