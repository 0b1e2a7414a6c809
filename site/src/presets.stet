// Songs to start from.
import ./room { Room, Wire }
import ./route { Rooms, Route, Stop }
import ./song { Song }

pub table Preset | label: Str      | blurb: Str {
  sock_hop       | "Sock hop"      | "A swung backbeat with a wandering bell"
  shag_disco     | "Shag disco"    | "Four on the floor, in deep pile"
  slow_storm     | "Slow storm"    | "Long swells that break on the toms"
  crossed_wires  | "Crossed wires" | "Two lanes with no carpet at all"
  big_drop       | "Big drop"      | "A verse, a build that saves up, and a drop"
}

pub fn Preset.song(self) -> Song {
  match self {
    :sock_hop => Song { route: Route(sock_hop()), tempo: 100, swing: 16 }
    :shag_disco => Song { route: Route(shag_disco()), tempo: 120, swing: 0 }
    :slow_storm => Song { route: Route(slow_storm()), tempo: 84, swing: 8 }
    :crossed_wires => Song { route: Route(crossed_wires()), tempo: 128, swing: 10 }
    :big_drop => Song { route: big_drop(), tempo: 124, swing: 0 }
  }
}

fn sock_hop() -> Room {
  var room = Room {
    wires: [
      Wire { from: :kick, to: :bell, effect: :charges, amount: 2 },
      Wire { from: :tom, to: :hat, effect: :drains, amount: 2 },
    ],
  }

  room.lay(:kick, "8311234431001234", [(0, 8), (6, 11), (10, 11), (15, 20)])
  room.lay(:snare, "1246210012467311", [(4, 15), (7, 5), (12, 19), (15, 9)])
  room.lay(:hat, "3232343232323454", [
    (0, 2), (2, 5), (4, 5), (6, 5), (8, 5), (10, 5), (12, 3), (14, 16), (15, 7),
  ])
  room.lay(:tom, "0011223344554321", [(7, 16), (11, 10), (13, 10), (14, 15)])
  room.lay(:bell, "2454210012332100", [(3, 11), (6, 14), (11, 14), (14, 8)])
  room
}

fn shag_disco() -> Room {
  var room = Room { wires: [Wire { from: :snare, to: :bell, effect: :charges, amount: 2 }] }
  room.lay(:kick, "8124812481248124", [(0, 8), (4, 15), (8, 15), (12, 15), (15, 14)])
  room.lay(:snare, "0135700001357012", [(4, 15), (12, 17), (15, 6)])
  room.lay(:hat, "1363136313631484", [
    (1, 5), (2, 9), (3, 4), (6, 10), (7, 4), (10, 10), (11, 4), (14, 13),
  ])
  room.lay(:tom, "3210001234432100", [(3, 13), (10, 19), (13, 9)])
  room.lay(:bell, "0124653100246420", [(3, 11), (6, 13), (9, 10), (12, 13), (14, 12)])
  room
}

fn slow_storm() -> Room {
  var room = Room {
    wires: [
      Wire { from: :tom, to: :bell, effect: :charges, amount: 1 },
      Wire { from: :snare, to: :tom, effect: :drains, amount: 4 },
      Wire { from: :bell, to: :kick, effect: :charges, amount: 2 },
    ],
  }

  room.lay(:kick, "8100000123210000", [(0, 8), (10, 16), (11, 8)])
  room.lay(:snare, "0000123460000011", [(8, 15), (15, 9)])
  room.lay(:hat, "1122334455443322", [
    (0, 2), (2, 4), (4, 3), (6, 4), (8, 8), (9, 6), (10, 8), (11, 6), (12, 4), (14, 12),
  ])
  room.lay(:tom, "0000011223345678", [(10, 14), (12, 13), (13, 13), (14, 17), (15, 17)])
  room.lay(:bell, "1233210000123321", [(0, 13), (3, 12), (6, 13), (12, 11)])
  room
}

fn crossed_wires() -> Room {
  var room = Room {
    wires: [
      Wire { from: :kick, to: :tom, effect: :charges, amount: 7 },
      Wire { from: :hat, to: :bell, effect: :charges, amount: 3 },
      Wire { from: :bell, to: :snare, effect: :charges, amount: 2 },
      Wire { from: :tom, to: :kick, effect: :charges, amount: 3 },
      Wire { from: :snare, to: :hat, effect: :drains, amount: 1 },
    ],
  }

  room.lay(:kick, "8011102011102011", [(0, 8), (3, 7), (8, 10), (11, 5)])
  room.lay(:snare, "0012300001230001", [(4, 6), (10, 6), (12, 5), (15, 8)])
  room.lay(:hat, "2121212121212121", [
    (0, 2), (2, 2), (4, 2), (6, 5), (8, 2), (10, 2), (12, 2), (14, 6),
  ])
  room.lay(:tom, "0000000000000000", [(2, 9), (6, 12), (14, 14)])
  room.lay(:bell, "0000000000000000", [(1, 9), (5, 12), (7, 12), (9, 8), (13, 8)])
  room
}

fn big_drop() -> Route {
  rooms: Rooms = [verse(), build(), drop(), none, none, none, none, none]
  stops: List<Stop> = [
    Stop { letter: :a, bars: 8 },
    Stop { letter: :b, bars: 4 },
    Stop { letter: :c, bars: 4, is_grounded: true },
  ]
  Route.of(rooms, stops) else panic("each of the rooms has a stop")
}

fn verse() -> Room {
  var room = Room {}
  room.lay(:kick, "8111112221110111", [(0, 8), (6, 7), (10, 8), (15, 13)])
  room.lay(:snare, "0123400001234001", [(4, 10), (12, 10), (15, 4)])
  room.lay(:hat, "3121212121212133", [
    (0, 3), (2, 3), (4, 3), (6, 3), (8, 3), (10, 3), (12, 3), (14, 4), (15, 6),
  ])
  room.lay(:tom, "0000000000011100", [(13, 12)])
  room.lay(:bell, "0122100001221000", [(3, 9), (6, 7), (11, 8)])
  room
}

// The snare rolls, while the kick, the tom and the bell have no knobs, and fill up.
fn build() -> Room {
  var room = Room {}
  room.lay(:kick, "1001001001001001", [])
  room.lay(:snare, "2121222233446788", [
    (0, 2), (2, 3), (4, 3), (6, 4), (8, 5), (10, 7), (12, 10), (13, 7), (14, 8), (15, 8),
  ])
  room.lay(:hat, "2111211121112111", [(0, 2), (4, 5), (8, 5), (12, 5)])
  room.lay(:tom, "0000000011111100", [])
  room.lay(:bell, "0000000000011111", [])
  room
}

// Those three each spend 6 more than they gather, so what they've saved lasts just four bars.
fn drop() -> Room {
  var room = Room {}
  room.lay(:kick, "8123812381238000", [(0, 14), (4, 14), (8, 14), (12, 14)])
  room.lay(:snare, "0135700001357000", [(4, 16), (12, 16)])
  room.lay(:hat, "1363136313631363", [
    (1, 4), (2, 6), (3, 3), (6, 10), (7, 3), (10, 10), (11, 3), (14, 10), (15, 3),
  ])
  room.lay(:tom, "0000000000000460", [(3, 6), (14, 10)])
  room.lay(:bell, "0012000001230000", [(0, 6), (11, 9)])
  room
}
