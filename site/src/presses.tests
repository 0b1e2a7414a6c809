import test_tabs { BrowserTab, css, wait }
import ./gesture { Point }
import ./helpers {
  Screen, choose, knobs, listed, middle_of, mouse_screen, music, shown, touch_screen,
}

with test_tabs

fn press_twice(screen: Screen, tab: BrowserTab, point: Point) {
  screen.press(tab, point)
  wait(100ms)
  screen.press(tab, point)
}

test "a double click on a song in My songs opens it as it was saved" {
  set_time_limit(120s)

  screen = each(mouse_screen(1920, 970), mouse_screen(1280, 720), touch_screen(390, 740))
  tab = screen.open("/")
  saved = music(tab)
  tab.click("Keep")
  choose(tab, "Shag disco")
  tab.click("Keep")
  tab.click("My songs")
  press_twice(screen, tab, middle_of(tab, css(".song .name", text: "Sock hop")))
  expect music(tab) == saved and tab.texts(css(".preview h2")) == ["Repeats every 12 bars"]
  expect music(screen.open("/")) == saved

  wait(1s)
  screen.press(tab, middle_of(tab, css("#lane-kick")))
  expect knobs(tab, "kick") == "8 11 3 11 20"
}

test "a double click on a preset opens it unchanged, and doesn't keep it" {
  screen = mouse_screen(1280, 720)
  tab = screen.open("/")
  for (name, tempo) in [("Slow storm", 84), ("Big drop", 124)] {
    tab.click("Grooves")
    words = tab.bounding_box(css("[role=menuitem] b", text: name))
    press_twice(screen, tab, Point { x: words.x + 30.0, y: words.y + 8.0 })
    expect shown(tab) == "{name}, Not kept yet {tempo}"
  }

  expect listed(tab) == []
}
