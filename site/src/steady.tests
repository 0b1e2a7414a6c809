import test_tabs { BrowserTab, css, wait }
import ./gesture { Point }
import ./helpers {
  Screen, hang, link_to, listed, lone_kick, middle_of, mouse_screen, place, route_of, told,
  touch_screen,
}

with test_tabs

// Scrolls the target as near to this height as it will go, and says where it then is. The story
// keeps to the window's foot for part of the way, so that takes two tries.
fn brought_to(tab: BrowserTab, target: Str, y: F64) -> Point {
  tab.scroll_by(target, 0.0, 0.0)
  for _ in 0..2 { tab.scroll_by(target, 0.0, middle_of(tab, target).y - y) }
  middle_of(tab, target)
}

fn press_slowly(screen: Screen, tab: BrowserTab, point: Point, times: Int) {
  for _ in 0..times {
    screen.press(tab, point)
    wait(600ms)
  }
}

test "a second tap on Next knob picks the second knob" {
  screen = each(touch_screen(360, 740), touch_screen(390, 740), touch_screen(768, 1024))
  var room = lone_kick(:even_bars)
  hang(edit room, :kick, 4, 8, :every_bar)
  tab = screen.open(link_to(route_of("A1", [room])))
  tab.tap("Dismiss")
  press_slowly(screen, tab, middle_of(tab, "Next knob"), 2)
  expect told(tab).starts_with("Kick, step 5:") and listed(tab) == []
}

test "three taps on Visit again make no new room" {
  screen = touch_screen(768, 1024)
  tab = screen.open("/")
  press_slowly(screen, tab, brought_to(tab, "Visit again", 512.0), 3)
  expect place(tab) == "AAAA, Bar 4"
}

test "three taps on a wire's scissors add no wire" {
  screen = touch_screen(768, 1024)
  tab = screen.open("/")
  press_slowly(screen, tab, brought_to(tab, "Cut wire 1", 512.0), 3)
  expect tab.count(css(".wiring li")) == 0
}

test "a tap on a carpet doesn't also press what the story brings under the finger" {
  screen = touch_screen(390, 740)
  tab = screen.open("/")
  lane = tab.bounding_box(css("#lane-snare"))
  screen.press(tab, Point { x: 60.0, y: lane.y + 0.8 * lane.height })
  expect told(tab).starts_with("Snare, step 2:")
}

// These change the story's length, the number of stops and of wires, and the preview's height.
const presses: List<(Text, Int)> = [
  ("Next knob", 4),
  ("Gap down", 2),
  ("Pile down", 2),
  ("4th of 4", 1),
  ("Previous knob", 1),
  ("Undo", 5),
  ("Add a wire", 2),
  ("Cut wire 1", 3),
  ("Visit again", 3),
  ("New room", 1),
  ("Remove this stop", 4),
  ("Surprise me", 1),
]

test "no button is moved by being pressed, on any screen, however the page is scrolled" {
  set_time_limit(180s)

  (screen, y) = each(
    (touch_screen(320, 740), 720.0),
    (touch_screen(390, 740), 60.0),
    (touch_screen(768, 1024), 60.0),
    (touch_screen(1024, 1366), 1340.0),
    (mouse_screen(1024, 768), 740.0),
    (mouse_screen(1920, 970), 60.0),
  )
  tab = screen.open("/")
  for (button, times) in presses {
    point = brought_to(tab, button, y)
    for _ in 0..times {
      if screen.is_touch { tab.tap(button) } else { tab.click(button) }
      now = middle_of(tab, button)
      expect (button, (now.x - point.x).hypot(now.y - point.y) < 2.0) == (button, true)
    }
  }
}

test "a tap on a lane presses no button, wherever the story's box then reaches" {
  screen = each(touch_screen(390, 740), touch_screen(430, 700), touch_screen(768, 1024))
  tab = screen.open("/")
  edge = tab.bounding_box(css(".inspector")).y
  lane = tab.bounding_boxes(css(".lane")).last_where(box => box.y < edge) else panic("no lane")
  tab.scroll_by(css(".inspector"), 0.0, lane.y + 0.9 * lane.height - edge)
  screen.press(tab, Point { x: 0.155 * lane.width, y: edge - 3.0 })
  expect told(tab).contains("step 2:") and tab.count(css("button:focus")) == 0
  expect tab.bounding_boxes(css(".inspector button")).all(box => box.y > edge - 3.0)
}
