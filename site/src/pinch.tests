// Two fingers on the lanes, and one that rests there. The code is in presses.stet.
import random
import test_tabs { css, open_tab }
import ./helpers { carpet_y, gap_y, knobs, lane, music, phone_x, piles, step_x, touch_screen }

with test_tabs

test "a second finger takes back what the first did, on a floor or a knob" {
  tab = touch_screen(390, 740).open("/")
  (before, y) = (music(tab), each(carpet_y(2), gap_y(11)))
  tab.finger_down(lane("kick"), phone_x(6), y)
  tab.finger_move(lane("kick"), phone_x(8), y - 6.0)
  expect music(tab) != before

  tab.finger_down(lane("snare"), phone_x(9), gap_y(6), finger: 2)
  expect music(tab) == before
  tab.finger_move(lane("kick"), phone_x(3), y - 20.0)
  tab.finger_move(lane("snare"), phone_x(11), carpet_y(6), finger: 2)
  tab.finger_up()
  tab.finger_move(lane("snare"), phone_x(14), carpet_y(2), finger: 2)
  tab.finger_up(finger: 2)
  expect music(tab) == before and tab.is_disabled("Undo") and tab.stored_keys(:local).is_empty()

  tab.finger_down(lane("kick"), phone_x(12), carpet_y(6))
  tab.finger_move(lane("kick"), phone_x(15), carpet_y(6))
  tab.finger_up()
  expect piles(tab, "kick") == "8311234431006666"
}

data TouchPoint { target: Text, x: F64, y: F64 }

// A floor, bare wall, a knob, two sockets and a lane's name.
fn places() -> List<TouchPoint> {
  [
    TouchPoint { target: lane("kick"), x: step_x(4), y: carpet_y(7) },
    TouchPoint { target: lane("hat"), x: step_x(9), y: gap_y(12) },
    TouchPoint { target: lane("snare"), x: step_x(4), y: gap_y(15) },
    TouchPoint { target: css("#patch-bay"), x: 20.0, y: 63.0 },
    TouchPoint { target: css("#patch-bay"), x: 20.0, y: 189.0 },
    TouchPoint { target: css(".storey.hat h2"), x: 10.0, y: 10.0 },
  ]
}

test "from when a second finger lands until the last one lifts, the song is as it was" {
  set_time_limit(120s)

  tab = open_tab("/")
  (before, first) = (music(tab), each(0..places().size))
  var rng = random.new(first)

  // A touch is slow to test, so each place is paired with two others.
  for second in [(first + 1) % places().size, (first + 3) % places().size] {
    var fingers = Set<Int>(), has_moved = false
    for finger, place in [places()[first], places()[second]] {
      tab.finger_down(place.target, place.x, place.y, finger: finger + 1)
      fingers.add(finger + 1)

      // A phone sends this for a finger that rests for a moment, even if it opens no menu.
      if rng.below(2) == 0 { tab.fire_event(lane("kick"), "contextmenu") }
    }

    while not fingers.is_empty() {
      expect music(tab) == before
      (finger, place) = (rng.below(3) + 1, places()[rng.below(places().size)])
      if not fingers.has(finger) {
        // A zoom can put the place off the screen. test/pinch.mjs lands a finger during one.
        if has_moved { continue }
        tab.finger_down(place.target, place.x, place.y, finger: finger)
        fingers.add(finger)
        continue
      }

      match rng.below(4) {
        0 => {
          tab.finger_move(place.target, place.x, place.y, finger: finger)
          has_moved = true
        }
        1 => tab.press_in(lane("tom"), "7")
        else => {
          tab.finger_up(finger: finger)
          fingers.swap_remove(finger)
        }
      }
    }

    expect music(tab) == before and tab.is_disabled("Undo") and tab.stored_keys(:local).is_empty()
  }
}

test "a finger that rests keeps what it has painted, and doesn't take a knob away" {
  tab = touch_screen(360, 740).open("/")
  for (step, y) in [(1, carpet_y(7)), (6, gap_y(11))] {
    tab.finger_down(lane("kick"), phone_x(step), y)
    tab.fire_event(lane("kick"), "contextmenu")
    if step == 1 { tab.finger_move(lane("kick"), phone_x(9), y) }
    tab.finger_up()
  }

  tab.reload()
  expect piles(tab, "kick") == "8711234431001234" and knobs(tab, "kick") == "8 11 11 20"
}

// The inspector's first words give way to a step's story as soon as a lane is touched.
test "a pinch ends even if what a finger landed on has gone, or the touch is interrupted" {
  tab = touch_screen(360, 740).open("/")
  tab.finger_down(css(".inspector p"), 40.0, 10.0)
  tab.finger_down(lane("kick"), phone_x(1), carpet_y(7), finger: 2)
  tab.finger_up(finger: 2)
  if each(true, false) { tab.finger_up() } else { tab.cancel_touch() }
  tab.press_in(lane("kick"), "5")
  expect piles(tab, "kick") == "5311234431001234"
}
