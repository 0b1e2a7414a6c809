import random
import ./bar { walk }
import ./charge { Account }
import ./helpers { hang, lone_kick, route_of, save_and_spend }
import ./presets { Preset }
import ./room { Drum, Gap, Pile, Step, Turn, Wire }

test "bare floors repeat every bar" {
  expect Forecast(Route(Room {})).repeat() == Repeat { lead_in: 0, length: 1 }
}

test "lanes that come round in 3 and 4 bars repeat together in 12" {
  var room = Room {}
  room.lay(:kick, "1000000000000000", [(0, 3)])
  room.lay(:bell, "1000000000000000", [(0, 4)])
  forecast = Forecast(Route(room))
  expect forecast.repeat() == Repeat { lead_in: 0, length: 12 }
  expect forecast.first_like(29) == 5
  expect forecast.start_of(29) == [2, 0, 0, 0, 1]
}

test "bars that sound the same aren't a repeat while charge is still building up" {
  var room = Room {}
  room.lay(:kick, "5000000000000000", [(0, 3)])
  forecast = Forecast(Route(room))
  expect walk(room, 0, forecast.start_of(each(0..20)), :kick).hits() == [0]
  expect forecast.repeat() == Repeat { lead_in: 12, length: 1 }
}

test "a song that's too long to forecast reports no repeat, and still plays on" {
  var room = Room {}
  room.lay(:kick, "1000000000000000", [(0, 7)])
  room.lay(:snare, "1000000000000000", [(0, 11)])
  room.lay(:hat, "1000000000000000", [(0, 13)])
  forecast = Forecast(Route(room))
  expect forecast.repeat() is none
  expect forecast.start_of(1000) == [6, 10, 12, 0, 0]
  expect forecast.start_of(1001) == no_charges
}

fn kick_leftovers(forecast: Forecast) -> List<Int> {
  List.filled_by(forecast.bar_count(), bar => forecast.walks_in(bar)[0].total.stored)
}

fn kick_hits(forecast: Forecast) -> List<List<Int>> {
  List.filled_by(forecast.bar_count(), bar => forecast.walks_in(bar)[0].hits())
}

test "what's saved in one room is spent in the next" {
  forecast = Forecast(save_and_spend("A1 B1"))
  expect kick_leftovers(forecast) == [16, 6, 22, 2, 18, 8, 24, 4, 20, 0]
  expect kick_hits(forecast) == [[], [0], [], [0, 4], [], [0], [], [0, 4], [], [0, 4]]
  expect forecast.repeat() == Repeat { lead_in: 0, length: 10 }
}

test "a grounded stop drains what's left, in its own bar" {
  after_spending = Forecast(save_and_spend("A1 B1!"))
  expect after_spending.repeat() == Repeat { lead_in: 0, length: 2 }
  expect after_spending.walks_in(1)[0].total
    is Account { carried_in: 16, sparked: 10, drained: 6, stored: 0, .. }

  after_saving = Forecast(save_and_spend("A1! B1"))
  expect after_saving.walks_in(0)[0].total.drained == 16 and kick_hits(after_saving) == [[], []]
  expect after_saving.repeat() == Repeat { lead_in: 0, length: 2 }
}

test "a loop can begin in the middle of a lap" {
  forecast = Forecast(save_and_spend("A2 B1"))
  expect kick_leftovers(forecast) == [16, 24, 4, 20, 24]
  expect forecast.repeat() == Repeat { lead_in: 2, length: 3 } and forecast.first_like(5) == 2
}

test "the same leftovers at another place in the route aren't a repeat" {
  var room = Room {}
  room.lay(:kick, "4000000000000000", [(0, 4)])
  forecast = Forecast(route_of("A3 B1", [room, Room {}]))
  expect kick_leftovers(forecast) == [0, 0, 0, 0] and kick_hits(forecast) == [[0], [0], [0], []]
  expect forecast.repeat() == Repeat { lead_in: 0, length: 4 }
}

test "a stop's bars set the length of the loop" {
  (stop, length) = each(("A1", 12), ("A8", 24), ("A16", 48), ("A7", 84))
  expect Forecast(route_of(stop, [Preset.sock_hop.song().route.room(:a)])).repeat()
    == Repeat { lead_in: 1, length }
}

test "grounding Sock hop after 4 bars keeps their hits, and repeats them" {
  room = Preset.sock_hop.song().route.room(:a)
  (plain, grounded) = (Forecast(Route(copy room)), Forecast(route_of("A4!", [room])))
  expect grounded.repeat() == Repeat { lead_in: 0, length: 4 }
  for bar in 0..4 {
    expect grounded.walks_in(bar).map(lane => lane.hits())
      == plain.walks_in(bar).map(lane => lane.hits())
  }

  expect grounded.walks_in(3).map(lane => lane.total.drained) == [0, 0, 17, 1, 10]
}

// The bars in which the kick sounds, counted from 1, and each bar's leftover.
fn kick_in_first(bars: Int, route: Route) -> (List<Int>, List<Int>) {
  forecast = Forecast(route)
  totals = List.filled_by(bars, bar => forecast.walks_in(bar)[0].total)
  sounding = List.filled_by(bars, bar => bar + 1).filter(number => totals[number - 1].sparked > 0)
  (sounding, totals.map(total => total.stored))
}

test "a knob sounds only in its turn, and the charge builds up meanwhile" {
  expect kick_in_first(8, route_of("A4", [lone_kick(:last_of_four)]))
    == ([4, 8], [4, 8, 12, 12, 16, 20, 24, 24])
  expect kick_in_first(4, route_of("A4", [lone_kick(:first_of_four)])) == ([1], [0, 4, 8, 12])
  expect kick_in_first(4, route_of("A4", [lone_kick(:odd_bars)])) == ([1, 3], [0, 4, 4, 8])
  expect kick_in_first(4, route_of("A4", [lone_kick(:even_bars)])) == ([2, 4], [4, 4, 8, 8])
}

test "turns are counted from bar 1, through every stop and lap" {
  rooms = [lone_kick(:even_bars), Room {}]
  expect kick_in_first(4, route_of("B1 A3", rooms)).0 == [2, 4]
  expect kick_in_first(4, route_of("A3 B1", rooms)).0 == [2]
  expect kick_in_first(12, route_of("A2 B1", rooms)).0 == [2, 4, 8, 10]
}

test "no wire acts for a locked knob" {
  var room = lone_kick(:even_bars)
  room.connect(:kick, :snare)
  room.set_gap(:snare, 4, 3)
  forecast = Forecast(route_of("A4!", [room]))
  for bar in 0..4 {
    [kick, snare, ..] = forecast.walks_in(bar) else panic("there are five lanes")
    expect (kick.hits(), snare.hits(), snare.total.wired_in)
      == if bar is 0 | 2 { ([], [], 0) } else { ([0], [4], 3) }
  }

  expect forecast.walks_in(3)[0].total.drained == 8
}

// The kick fills up, and then every bar leaves it 24.
test "the same leftovers at another place in the turns aren't a repeat" {
  (turn, stop, length) = each(
    (Turn.last_of_four, "A1", 4),
    (Turn.last_of_four, "A3", 12),
    (Turn.first_of_four, "A6", 12),
    (Turn.odd_bars, "A1", 2),
    (Turn.even_bars, "A3", 6),
    (Turn.even_bars, "A4", 4),
  )
  expect Forecast(route_of(stop, [lone_kick(turn)])).repeat()?.length == length
}

test "turns go on past the horizon" {
  var room = lone_kick(:last_of_four)
  for (drum, gap) in [(Drum.snare, 7), (Drum.hat, 11), (Drum.tom, 13)] {
    room.lay(drum, "1000000000000000", [(0, gap)])
  }

  forecast = Forecast(Route(room))
  expect forecast.repeat() is none
  for number in 997..=1008 {
    expect forecast.walks_in(number - 1)[0].total.sparked == if number % 4 == 0 { 4 } else { 0 }
  }
}

test "a knob whose room never comes in its turn is found never to fire" {
  (turn, is_idle) = each((Turn.even_bars, true), (Turn.odd_bars, false))
  forecast = Forecast(route_of("A1 B1", [lone_kick(turn), Room {}]))
  expect forecast.idle_knobs(:a)[0][0] == is_idle
}

test "a fill in Big drop adds one hit to its last bar, and changes no other" {
  var route = Preset.big_drop.song().route, drop = copy route.room(:c)
  plain = Forecast(copy route)
  hang(edit drop, :hat, 12, 8, :last_of_four)
  route.set_room(:c, drop)
  filled = Forecast(route)
  for bar in 0..15 { expect filled.walks_in(bar) == plain.walks_in(bar) }

  var hits = plain.walks_in(15).map(lane => lane.hits())
  hits[2] = (hits[2] + [12]).sorted()
  expect filled.walks_in(15).map(lane => lane.hits()) == hits
  expect filled.walks_in(15)[2].total.drained == 4 and filled.repeat() == plain.repeat()
}

// The bar's number is counted from 1.
fn model_allows(turn: Turn, number: Int) -> Bool {
  match turn {
    :every_bar => true
    :odd_bars => number % 2 == 1
    :even_bars => number % 2 == 0
    :first_of_four => number % 4 == 1
    :last_of_four => number % 4 == 0
  }
}

// The rules written out plainly, a wire at a time. It returns the bar's hits.
fn model_bar(room: Room, number: Int, edit held: List<Int>) -> List<(Drum, Int)> {
  var hits = List<(Drum, Int)>()
  for step in 0..16 {
    for lane, drum in Drum.all {
      held[lane] += room.lanes[lane][step].pile
      knob = room.lanes[lane][step].knob else continue
      if model_allows(knob.turn, number) and held[lane] >= knob.gap {
        held[lane] -= knob.gap
        hits.push((drum, step))
      }
    }

    for wire in room.wires {
      if not hits.has((wire.from, step)) { continue }
      held[Int(wire.to)] += if wire.effect == :charges { wire.amount } else { -wire.amount }
    }

    for edit charge in held { charge = min(max(charge, 0), 24) }
  }

  hits
}

test "every bar matches a plain model that never loops" (
  tiles: List<(Drum, Step, Pile, Gap?, Turn)>,
  wires: List<Wire>,
) {
  var room = Room { wires: wires[..min(wires.size, 8)] }
  for (drum, step, pile, gap, turn) in tiles {
    room.set_pile(drum, step, pile)
    hang(edit room, drum, step, gap, turn)
  }

  forecast = Forecast(Route(room))
  var held = List.filled(5, 0)
  for bar in 0..30 {
    start = forecast.start_of(bar)
    expect Drum.all.all(drum => start[Int(drum)] == held[Int(drum)])
    hits = model_bar(room, bar + 1, edit held)
    for drum in Drum.all {
      expect walk(room, phase_of(bar), start, drum).hits()
        == hits.filter(hit => hit.0 == drum).map(hit => hit.1)
    }
  }
}

// Most tiles are bare, so that the loops are of many lengths.
fn random_room(edit rng: random.Rng, turns: [Turn]) -> Room {
  var room = Room {}
  for _ in 0..rng.below(12) {
    (drum, step) = (Drum.all[rng.below(5)], rng.below(16))
    room.set_pile(drum, step, rng.below(9))
    hang(edit room, drum, rng.below(16), 1 + rng.below(20), turns[rng.below(turns.size)])
    to = Drum.all[rng.below(5)]
    if to != drum and room.wires.size < 8 {
      room.wires.push(Wire {
        from: drum,
        to,
        effect: if step < 6 { :drains } else { :charges },
        amount: 1 + rng.below(9),
      })
    }
  }

  room
}

test "a route's bars and its repeat match a plain model that walks from stop to stop" (seed: u32) {
  var rng = random.new(seed), rooms = List<Room>(), stops = List<(Int, Int, Bool)>()
  turns = Turn.all[..each(1, 3, 5)]
  for letter in 0..1 + rng.below(3) {
    rooms.push(random_room(edit rng, turns))
    for _ in 0..1 + rng.below(2) { stops.push((letter, 1 + rng.below(3), rng.below(8) == 0)) }
  }

  rng.shuffle(edit stops)
  words = stops.map(stop => "{["A", "B", "C"][stop.0]}{stop.1}{if stop.2 { "!" } else { "" }}")
  forecast = Forecast(route_of(words.join(" "), rooms))

  var knobs = List<Turn>()
  for room in rooms {
    for lane in room.lanes { knobs.extend(lane.filter_map(tile => tile.knob?.turn)) }
  }

  var held = List.filled(5, 0), seen = List<(Int, Int, List<Int>, List<Bool>)>()
  var fired = Set<(Int, Drum, Int)>(), first_repeat: Repeat? = none
  while seen.size < 40 {
    for stop, (letter, bars, is_grounded) in stops {
      for within in 0..bars {
        bar = seen.size

        // Two bars are at the same place in the turns if they have the same locks ahead of them.
        locks = [1, 2, 3, 4].flat_map(ahead => knobs.map(turn => model_allows(turn, bar + ahead)))
        start = (stop, within, copy held, locks)
        if first_repeat is none and seen.find(start) is some(lead_in) {
          first_repeat = Repeat { lead_in, length: bar - lead_in }
        }

        hits = model_bar(rooms[letter], bar + 1, edit held)
        for (drum, step) in hits { fired.add((letter, drum, step)) }
        if is_grounded and within == bars - 1 { held.fill(0) }
        for lane, found in forecast.walks_in(bar) {
          expect found.total.carried_in == start.2[lane] and found.total.stored == held[lane]
          expect found.hits() == hits.filter(hit => Int(hit.0) == lane).map(hit => hit.1)
        }

        seen.push(start)
      }
    }
  }

  if forecast.bar_count() <= seen.size {
    for letter, room in rooms {
      idle = forecast.idle_knobs(RoomLetter.all[letter])
      for lane, drum in Drum.all {
        for step in 0..16 {
          expect idle[lane][step]
            == (room.tile(drum, step).knob is not none and not fired.has((letter, drum, step)))
        }
      }
    }
  }

  expect first_repeat == if forecast.bar_count() < seen.size { forecast.repeat() } else { none }
}
