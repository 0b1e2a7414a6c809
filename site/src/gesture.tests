import test_tabs { css, open_tab }
import ./helpers {
  carpet_y, click_at, first_kick_piles, gap_y, knobs, lane, link_with_tag, listed, mouse_screen,
  phone_x, piles, press_at, step_x, told, touch_screen, turns,
}

with test_tabs

test "a quick stroke paints a slope, and is undone in one step" {
  tab = open_tab("/")
  press_at(tab, "kick", 10, carpet_y(8))
  tab.point_at(lane("kick"), step_x(2), carpet_y(0))
  tab.pointer_up()
  expect piles(tab, "kick") == "8301234567801234"
  tab.click("Undo")
  expect piles(tab, "kick") == first_kick_piles and tab.is_disabled("Undo")
  tab.click("Redo")
  expect piles(tab, "kick") == "8301234567801234"
}

test "a stroke that strays out of its lane stays within the limits, and touches nothing else" {
  tab = open_tab("/")
  press_at(tab, "snare", 13, carpet_y(8))
  tab.point_at(lane("snare"), 1010.0, -30.0)
  tab.pointer_up()
  expect piles(tab, "snare") == "1246210012467888" and knobs(tab, "snare") == "15 5 19 9"
  expect piles(tab, "kick") == first_kick_piles
}

test "a click on the wall places a knob, a drag moves it, and another click removes it" {
  tab = open_tab("/")
  click_at(tab, "kick", 3, gap_y(5))
  expect knobs(tab, "kick") == "8 5 11 11 20"
  expect tab.texts(css("#lane-kick .fires")) == ["8", "5", "11"]

  press_at(tab, "kick", 3, gap_y(5) + 6.0)
  tab.point_at(lane("kick"), step_x(5), gap_y(6) + 6.0)
  tab.pointer_up()
  expect knobs(tab, "kick") == "8 6 11 11 20"
  expect tab.texts(css("#lane-kick .fires")) == ["8", "11", "11"]

  click_at(tab, "kick", 3, gap_y(6))
  expect knobs(tab, "kick") == "8 11 11 20"
}

test "a knob that's dragged away and back stays, and leaves nothing to undo" {
  tab = open_tab("/")
  press_at(tab, "kick", 0, gap_y(8))
  tab.point_at(lane("kick"), step_x(0), gap_y(15))
  tab.point_at(lane("kick"), step_x(0), gap_y(8))
  tab.pointer_up()
  expect knobs(tab, "kick") == "8 11 11 20" and tab.is_disabled("Undo")
}

test "a knob that's dragged sideways stays as it was" {
  tab = open_tab("/")
  press_at(tab, "kick", 6, gap_y(11))
  tab.point_at(lane("kick"), each(step_x(8), step_x(4), step_x(6) + 4.0), gap_y(11))
  tab.pointer_up()
  expect knobs(tab, "kick") == "8 11 11 20" and tab.is_disabled("Undo")
}

test "a click that slips a little still takes a knob away" {
  tab = open_tab("/")
  press_at(tab, "kick", 6, gap_y(11))
  tab.point_at(lane("kick"), step_x(6) + 1.0, gap_y(11) + 1.0)
  tab.pointer_up()
  expect knobs(tab, "kick") == "8 11 20"
}

const tag_y = 65.0

test "a click on a knob's tag that slips a little only picks the step" {
  (screen, pixels) = each(
    (mouse_screen(1024, 768), 1.0),
    (mouse_screen(1280, 720), 2.0),
    (touch_screen(390, 740), 2.0),
  )
  tab = screen.open(link_with_tag())
  slip = pixels * 126.0 / tab.bounding_box(lane("kick")).height
  for y in [tag_y - slip, tag_y + slip] {
    if screen.is_touch {
      tab.finger_down(lane("kick"), phone_x(4), tag_y)
      tab.finger_move(lane("kick"), phone_x(4), y)
      tab.finger_up()
    } else {
      press_at(tab, "kick", 4, tag_y)
      tab.point_at(lane("kick"), step_x(4), y)
      tab.pointer_up()
    }

    expect told(tab).starts_with("Kick, step 5:") and knobs(tab, "kick") == "8"
  }

  expect listed(tab) == []
}

test "a longer drag from a knob's tag sets its gap, and keeps its turn" {
  tab = open_tab(link_with_tag())
  press_at(tab, "kick", 4, tag_y)
  tab.point_at(lane("kick"), step_x(4), tag_y + 15.0)
  tab.pointer_up()
  expect knobs(tab, "kick") == "2" and turns(tab) == "even"
}

test "a click on a landing changes nothing" {
  tab = open_tab("/")
  for step in [-1, 16] {
    for y in [gap_y(5), carpet_y(1)] { click_at(tab, "kick", step, y) }
  }

  expect piles(tab, "kick") == first_kick_piles and tab.is_disabled("Undo")
}

test "an interrupted touch is taken back" {
  tab = open_tab("/")
  tab.finger_down(lane("kick"), step_x(1), carpet_y(7))
  expect piles(tab, "kick") == "8711234431001234"
  tab.cancel_touch()
  expect piles(tab, "kick") == first_kick_piles and tab.is_disabled("Undo")
}

test "a context menu ends a stroke, since it swallows the button's release" {
  tab = open_tab("/")
  press_at(tab, "kick", 1, carpet_y(7))
  tab.fire_event(lane("kick"), "contextmenu")
  tab.point_at(lane("kick"), step_x(9), carpet_y(7))
  expect piles(tab, "kick") == "8711234431001234" and tab.is_enabled("Undo")
}
