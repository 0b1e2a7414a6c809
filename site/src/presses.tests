import test_tabs { BrowserTab, css, wait }
import ./gesture { Point }
import ./helpers {
  Screen, choose, gap_y, knobs, lane, link_with_tag, listed, middle_of, mouse_screen, music,
  phone_x, shown, touch_screen, turns,
}

with test_tabs

fn press_twice(screen: Screen, tab: BrowserTab, point: Point) {
  screen.press(tab, point)
  wait(100ms)
  screen.press(tab, point)
}

// Where a knob of gap 3 would hang on the kick's step 9, in a wide lane or a narrow one.
fn bare_wall(tab: BrowserTab) -> Point {
  box = tab.bounding_box(css("#lane-kick"))
  Point { x: box.x + 0.527 * box.width, y: box.y + 0.5 * box.height }
}

test "a double click on a song in My songs opens it as it was saved" {
  set_time_limit(120s)

  screen = each(mouse_screen(1920, 970), mouse_screen(1280, 720), touch_screen(390, 740))
  tab = screen.open("/")
  saved = music(tab)
  tab.click("Keep")
  choose(tab, "Shag disco")
  tab.click("Keep")
  tab.click("My songs")
  press_twice(screen, tab, middle_of(tab, css(".song .name", text: "Sock hop")))
  expect music(tab) == saved and tab.texts(css(".preview h2")) == ["Repeats every 12 bars"]
  expect music(screen.open("/")) == saved

  wait(1s)
  screen.press(tab, bare_wall(tab))
  expect knobs(tab, "kick") == "8 11 3 11 20"
}

test "a double click on a preset opens it unchanged, and doesn't keep it" {
  screen = mouse_screen(1280, 720)
  tab = screen.open("/")
  for (name, tempo) in [("Slow storm", 84), ("Big drop", 124)] {
    tab.click("Grooves")
    words = tab.bounding_box(css("[role=menuitem] b", text: name))
    press_twice(screen, tab, Point { x: words.x + 30.0, y: words.y + 8.0 })
    expect shown(tab) == "{name}, Not kept yet {tempo}"
  }

  expect listed(tab) == []
}

type Closing =
  | pick_song
  | close_list
  | outside_list
  | rename
  | cancel_rename
  | delete
  | cancel_delete
  | pick_preset
  | outside_menu
  | close_help
  | outside_help
  | dismiss_notice

// Opens something, and returns a place where a press closes it.
fn Closing.prepare(self, tab: BrowserTab) -> Point {
  (buttons, closer): (List<Text>, Text?) = match self {
    :pick_song => (["My songs"], css(".song .name", text: "Sock hop 2"))
    :close_list => (["My songs"], "Close")
    :outside_list => (["My songs"], none)
    :rename => (["My songs", "Rename Sock hop 2 2"], css(".song form .primary"))
    :cancel_rename => (["My songs", "Rename Sock hop 2 2"], "Cancel")
    :delete => (["My songs", "Delete Sock hop 2"], "Delete")
    :cancel_delete => (["My songs", "Delete Sock hop 2"], "Cancel")
    :pick_preset => (["Grooves"], css("[role=menuitem]", showing: "Big drop"))
    :outside_menu => (["Grooves"], none)
    :close_help => (["How it works"], "Close")
    :outside_help => (["How it works"], none)
    :dismiss_notice => (["Copy a link"], "Dismiss")
  }

  box = tab.bounding_box(css("#lane-kick"))
  for button in buttons { tab.click(button) }
  wait(1s)
  if closer is some(target) { return middle_of(tab, target) }
  Point { x: box.x + 4.0, y: box.y + 20.0 }
}

test "whatever a press closes, a second one in about the same place does nothing" {
  set_time_limit(120s)

  (screen, closing) = (each(mouse_screen(1280, 720), touch_screen(390, 740)), each(Closing.all))
  tab = screen.open("/")
  for _ in 0..3 { tab.press_in(css("#keep"), "enter") }
  first = closing.prepare(tab)
  open = tab.count(css("dialog, [role=menu], form, .toast"))
  screen.press(tab, first)
  expect tab.count(css("dialog, [role=menu], form, .toast")) < open

  // The step's story follows a mouse, but the mark in the lane shows a step that's been picked.
  shown_parts = css(".pile, .knob, .cursor, .song-bar, .route, .song, dialog, :focus")
  before = tab.texts(shown_parts)
  wait(350ms)
  screen.press(tab, Point { x: first.x + 3.0, y: first.y - 6.0 })
  expect tab.texts(shown_parts) == before
}

test "quick presses all count if they close nothing, or are somewhere else" {
  screen = each(mouse_screen(1280, 720), touch_screen(390, 740))
  tab = screen.open("/")
  wall = bare_wall(tab)
  tab.click("My songs")
  screen.press(tab, middle_of(tab, "Close"))
  for expected in ["8 11 3 11 20", "8 11 11 20", "8 11 3 11 20"] {
    screen.press(tab, wall)
    expect knobs(tab, "kick") == expected
  }
}

// A test can't press in a drop-down's list, so a key picks from it.
test "a press does nothing just after a pick from a drop-down that was opened by a press" {
  screen = mouse_screen(1280, 720)
  tab = screen.open("/")
  screen.press(tab, middle_of(tab, "Bars at this stop"))
  tab.type("Bars at this stop", "2 bars")
  for expected in ["8 11 11 20", "8 11 3 11 20"] {
    wait(300ms)
    screen.press(tab, bare_wall(tab))
    expect knobs(tab, "kick") == expected
  }
}

// A place on each slider and button above the lanes, and on a wall, a floor and a knob's door.
fn touch_points(tab: BrowserTab) -> List<Point> {
  kick = tab.bounding_box(css("#lane-kick"))
  tab.bounding_boxes(css(".transport input, #keep, .route .controls button"))
      .map(box => Point { x: box.x + 0.8 * box.width, y: box.y + 0.5 * box.height })
    + [(0.527, 0.5), (0.527, 0.7), (0.1, 0.15)].map(((across, down)) => Point {
      x: across * kick.width,
      y: kick.y + down * kick.height,
    })
}

fn swipe_up(tab: BrowserTab, from: Point, distance: F64, sideways: F64 = 0.0) {
  y = from.y - tab.bounding_box(css("html")).y
  tab.finger_down(css("html"), from.x, y)
  tab.finger_move(css("html"), from.x + sideways, y - distance)
  tab.finger_up()
}

// All that the page shows of a song.
fn song_in(tab: BrowserTab) -> List<Text> {
  music(tab)
    + tab.texts(css(".transport, .song-bar, .route"))
    + [tab.value("Tempo"), tab.value("Swing")]
}

test "a finger that scrolls the page changes nothing, wherever it sets off" {
  set_time_limit(120s)

  tab = touch_screen(390, 740).open("/")
  before = song_in(tab)
  for point in touch_points(tab) {
    swipe_up(tab, point, 60.0)
    expect tab.bounding_box(css("html")).y < 0.0 and song_in(tab) == before
    tab.scroll_by(css("#lane-kick"), 0.0, -200.0)
    wait(1s)
  }
}

test "a slider ignores a finger that scrolls at a slant, and then works as before" {
  tab = touch_screen(390, 740).open("/")
  before = song_in(tab)
  swipe_up(tab, touch_points(tab)[0], 64.0, sideways: -64.0)
  expect tab.bounding_box(css("html")).y < 0.0 and song_in(tab) == before
  tab.press_in("Tempo", "right")
  expect shown(tab) == "Sock hop 101"
}

test "a slide that's interrupted is taken back" {
  tab = touch_screen(390, 740).open("/")
  tab.finger_down("Tempo", 40.0, 10.0)
  tab.finger_move("Tempo", 100.0, 10.0)
  expect tab.value("Tempo") != "100"
  tab.cancel_touch()
  expect shown(tab) == "Sock hop, Not kept yet 100"
}

test "a tap does nothing just after a finger has scrolled the page, wherever it lands" {
  set_time_limit(120s)

  screen = touch_screen(390, 740)
  tab = screen.open("/")
  before = song_in(tab)
  for at in 0..touch_points(tab).size {
    swipe_up(tab, middle_of(tab, css(".storey.kick h2")), 40.0)
    wait(350ms)
    screen.press(tab, touch_points(tab)[at])
    expect song_in(tab) == before
    tab.scroll_by(css("#lane-kick"), 0.0, -200.0)
    wait(1s)
  }

  swipe_up(tab, middle_of(tab, css(".storey.kick h2")), 40.0)
  wait(500ms)
  screen.press(tab, bare_wall(tab))
  expect knobs(tab, "kick") == "8 11 3 11 20"
}

test "a finger that goes up from a tag scrolls the page, and one from its knob sets the gap" {
  tab = touch_screen(390, 740).open(link_with_tag())
  tab.tap("Dismiss")
  swipe_up(tab, middle_of(tab, css(".lane .turn rect")), 80.0)
  top = tab.bounding_box(css("html")).y
  expect top < 0.0 and knobs(tab, "kick") == "8" and tab.stored_keys(:local).is_empty()

  wait(1s)
  swipe_up(tab, middle_of(tab, css(".knob text")), 80.0)
  expect tab.bounding_box(css("html")).y == top
  expect knobs(tab, "kick") == "20" and turns(tab) == "even"
  expect listed(tab) == ["Shared groove Open 120 bpm"]
}

test "just after a finger has scrolled the page, a mouse's press counts where a tap doesn't" {
  (is_touch, expected) = each((true, "8 11 11 20"), (false, "8 12 11 11 20"))
  tab = touch_screen(390, 740).open("/")
  swipe_up(tab, middle_of(tab, css(".storey.kick h2")), 40.0)
  wait(250ms)
  if is_touch {
    tab.finger_down(lane("kick"), phone_x(3), gap_y(12))
    tab.finger_up()
  } else {
    tab.point_at(lane("kick"), phone_x(3), gap_y(12))
    tab.pointer_down()
    tab.pointer_up()
  }

  expect knobs(tab, "kick") == expected and tab.stored_keys(:local).is_empty() == is_touch
}
