import test_tabs { css, open_tab }
import ./helpers {
  carpet_y, click_at, knobs, lane, link_to, lone_kick, piles, route_of, step_x, told,
}

with test_tabs

test "pointing at a step tells what happens there" {
  tab = open_tab("/")
  tab.point_at(lane("bell"), step_x(6), 60.0)
  expect told(tab)
    == "Bell, step 7: arrives with 9, gathers 0, is 5 short of the knob, gets 2 by wire and keeps 11."
  tab.point_at(lane("hat"), step_x(11), 60.0)
  expect told(tab) == "Hat, step 12: arrives with 3, gathers 2, has 2 drained by wire and keeps 3."
}

test "the buttons change the step that was last touched" {
  tab = open_tab("/")
  click_at(tab, "snare", 1, carpet_y(7))
  tab.click("Pile up")
  expect tab.is_disabled("Pile up") and tab.is_disabled("Gap down")
  tab.click("Gap up")
  expect told(tab) == "Snare, step 2: arrives with 1, gathers 8, sparks 1 and keeps 8."
  tab.click("Gap down")
  expect tab.texts(css(".stepper strong")) == ["8", "no knob"]
}

test "a lane can be edited with the keys alone" {
  tab = open_tab("/")
  tab.focus(lane("tom"))
  for key in ["left", "down", "5", "right", "up", "enter", "shift+down", "right", "9", "x"] {
    tab.press(key)
  }

  expect piles(tab, "tom") == "5181223344554321" and knobs(tab, "tom") == "7 16 10 10 15"
  tab.press("left")
  tab.press("enter")
  expect knobs(tab, "tom") == "16 10 10 15"
}

test "the story says that a knob is locked, and how far short it is only in its turn" {
  tab = open_tab(link_to(route_of("A4", [lone_kick(:even_bars, pile: 1, gap: 6)])))
  tab.focus(lane("kick"))
  for story in [
    "arrives with 0, gathers 1, finds the knob locked and keeps 1.",
    "arrives with 1, gathers 1, is 4 short of the knob and keeps 2.",
    "arrives with 2, gathers 1, finds the knob locked and keeps 3.",
    "arrives with 3, gathers 1, is 2 short of the knob and keeps 4.",
    "arrives with 4, gathers 1, finds the knob locked and keeps 5.",
    "arrives with 5, gathers 1, sparks 6 and keeps 0.",
  ] {
    expect told(tab) == "Kick, step 1: {story}" and tab.count(css(".idle")) == 0
    tab.press("]")
  }

  tab.click("Grounded")
  expect tab.count(css(".knob.locked.idle .cross")) == 1 and tab.count(css(".bar")) == 4
  expect told(tab).ends_with("locked and keeps 1. This knob fires in none of the preview's bars.")
  expect tab.count(css(".bar .hits[d='']")) == 4 * 5
}
