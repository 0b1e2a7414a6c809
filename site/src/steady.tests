import test_tabs { BrowserTab, css, wait }
import ./gesture { Point }
import ./helpers {
  Screen, hang, link_to, listed, lone_kick, middle_of, place, route_of, told, touch_screen,
}

with test_tabs

// Scrolls the target as near to the middle of the window as it will go, and says where that is.
fn centered(screen: Screen, tab: BrowserTab, target: Str) -> Point {
  distance = middle_of(tab, target).y - F64(screen.height) / 2.0
  tab.scroll_by(css("h1"), 0.0, distance)
  middle_of(tab, target)
}

fn press_slowly(screen: Screen, tab: BrowserTab, point: Point, times: Int) {
  for _ in 0..times {
    screen.press(tab, point)
    wait(600ms)
  }
}

test "a second tap on Next knob picks the second knob" {
  screen = each(touch_screen(360, 740), touch_screen(390, 740), touch_screen(768, 1024))
  var groove = lone_kick(:even_bars)
  hang(edit groove, :kick, 4, 8, :every_bar)
  tab = screen.open(link_to(route_of("A1", [groove])))
  tab.tap("Dismiss")
  press_slowly(screen, tab, middle_of(tab, "Next knob"), 2)
  expect told(tab).starts_with("Kick, step 5:") and listed(tab) == []
}

test "three taps on Visit again make no new room" {
  screen = touch_screen(768, 1024)
  tab = screen.open("/")
  press_slowly(screen, tab, centered(screen, tab, "Visit again"), 3)
  expect place(tab) == "AAAA, Bar 4"
}

test "three taps on a wire's scissors add no wire" {
  screen = touch_screen(768, 1024)
  tab = screen.open("/")
  press_slowly(screen, tab, centered(screen, tab, "Cut wire 1"), 3)
  expect tab.count(css(".wiring li")) == 0
}

test "a tap on a carpet doesn't also press what the story brings under the finger" {
  screen = touch_screen(390, 740)
  tab = screen.open("/")
  lane = tab.bounding_box(css("#lane-snare"))
  screen.press(tab, Point { x: 60.0, y: lane.y + 0.8 * lane.height })
  expect told(tab).starts_with("Snare, step 2:")
}
