import test_tabs { css, open_tab, wait }
import ./helpers {
  carpet_y, choose, click_at, download_from, first_kick_piles, gap_y, knobs, lane, listed, phone_x,
  piles, press_at, step_x, touch_screen, turns,
}

with test_tabs

test "README.md's first loop runs as shown" {
  tab = open_tab("/")
  choose(tab, "Bare floors")
  wait(1s)
  press_at(tab, "kick", 0, carpet_y(2))
  tab.point_at(lane("kick"), step_x(3), carpet_y(2))
  tab.pointer_up()
  expect piles(tab, "kick") == "2222000000000000"

  tab.point_at(lane("kick"), step_x(4), gap_y(12))
  expect tab.texts(css(".outline")) == ["12"]
  click_at(tab, "kick", 4, gap_y(12))
  expect tab.texts(css(".preview h2")) == ["Repeats every 3 bars"]
  expect tab.texts(css(".bar .kick .leftover")) == ["8", "4", "0"]
  expect tab.texts(css(".bar:has(.kick .hits[d^=M]) .title")) == ["2", "3"]

  download_from(tab)
  expect tab.is_visible("Here's one whole loop, of 3 bars.")
  expect tab.downloads()[0].name == "carpet-spark.wav" and listed(tab) == ["Untitled Open 100 bpm"]
}

test "the page fits a phone, where a finger paints carpet and drags knobs" {
  tab = touch_screen(360, 740).open("/")
  expect not tab.overflows_horizontally(css("html"))
  tab.finger_down(lane("kick"), phone_x(12), carpet_y(6))
  tab.finger_move(lane("kick"), phone_x(15), carpet_y(6))
  tab.finger_up()
  expect piles(tab, "kick") == "8311234431006666"

  tab.finger_down(lane("kick"), phone_x(0), gap_y(8))
  tab.finger_move(lane("kick"), phone_x(0), gap_y(19))
  tab.finger_up()
  expect knobs(tab, "kick") == "19 11 11 20"
}

test "a window that's made as narrow as a phone gets a phone's lanes, and the page fits it" {
  tab = open_tab("/")
  tab.resize(360, 740)
  expect not tab.overflows_horizontally(css("html"))
  expect tab.attribute(lane("kick"), "viewBox") == "0 0 468 126"
}

test "on a phone, help shares the toolbar's row, and the ledger is one short table" {
  tab = touch_screen(each(320, 390), 740).open("/")
  expect tab.bounding_box("How it works").y == tab.bounding_box("Surprise me").y
  expect tab.bounding_box(css(".ledger table")).height < 200.0
  expect tab.bounding_box(css(".ledger table")).width < tab.bounding_box(css(".ledger")).width
  expect not tab.overflows_horizontally(css("html"))
}

test "on a phone, a finger picks a knob and sets its turn, as one change" {
  tab = touch_screen(each(320, 390), 740).open("/")
  tab.finger_down(lane("snare"), 15.0, 40.0)
  tab.finger_up()
  tab.tap("Next knob")
  tab.tap("4th of 4")
  expect tab.texts(css("#lane-snare .locked")) == ["15", "4th"]
  expect not tab.overflows_horizontally(css(".inspector"))
  tab.tap("Undo")
  expect turns(tab) == "" and tab.is_disabled("Undo")
}

test "scrolling a phone across a lane changes nothing" {
  tab = touch_screen(360, 740).open("/")
  tab.finger_down(lane("kick"), phone_x(3), carpet_y(5))
  tab.finger_move(lane("kick"), phone_x(3), -60.0)
  tab.finger_up()
  expect piles(tab, "kick") == first_kick_piles and tab.is_disabled("Undo")
}

test "the page survives being used at random" {
  set_time_limit(120s)
  tab = open_tab("/")
  tab.set_frame_rate(4)
  tab.run_random_steps(40)
}
