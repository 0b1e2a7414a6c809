import test_tabs { css, open_tab }
import ./helpers { Ear, carpet_y, first_kick_piles, lane, piles, press_at, step_x }
import ./speaker { Speaker }

with test_tabs, Speaker = Ear {}

test "space starts and stops, and holding it down counts once" {
  tab = open_tab("/")
  tab.key_down("space")
  tab.key_repeat("space")
  tab.key_up("space")
  tab.click("Stop")

  // The button now has the focus, and mustn't hear the key as well.
  tab.press("space")
  expect tab.is_visible("Stop")
  tab.press_in(lane("hat"), "space")
  expect tab.is_visible("Play")
}

test "the brackets move between bars, and the question mark explains" {
  tab = open_tab("/")
  for key in ["]", "]", "["] { tab.press(key) }
  expect tab.texts(css(".counter b")) == ["Bar 2"]
  tab.press("?")
  expect tab.is_visible("Carpet gives charge") and tab.is_visible("Rooms make a song")
  expect tab.is_visible("A knob can wait its turn") and tab.is_visible("F L")
  tab.click("Close")
  expect not tab.is_visible("Carpet gives charge")
}

test "undo in the middle of a stroke takes it back and ends it" {
  tab = open_tab("/")
  press_at(tab, "kick", 2, carpet_y(7))
  tab.press("ctrl+z")
  tab.point_at(lane("kick"), step_x(9), carpet_y(7))
  tab.pointer_up()
  expect piles(tab, "kick") == first_kick_piles
  tab.press("ctrl+shift+z")
  expect piles(tab, "kick") == "8371234431001234"
}
