import test_tabs { css, open_tab, wait }
import ./helpers { Ear, carpet_y, link_to, pick_stop, place, press_at, save_and_spend }
import ./speaker { Speaker }

with test_tabs, Speaker = Ear {}

test "during a stroke the lanes follow the bars of its own room, and wait in the last of them" {
  tab = open_tab(link_to(save_and_spend("A2 B2")))
  tab.set_frame_rate(5)
  tab.click("Play")
  press_at(tab, "hat", 0, carpet_y(3))
  wait(6_500ms)
  expect place(tab) == "AB, Bar 4" and tab.texts(css("#lane-kick .carried")) == ["in 16", "out 24"]
  expect tab.texts(css(".kick .held")) == ["holds 16"]
}

test "a wire that's pulled across a door is added to the room where it began" {
  tab = open_tab(link_to(save_and_spend("A1 B1")))
  tab.set_frame_rate(5)
  tab.click("Play")
  tab.point_at(css("#patch-bay"), 20.0, 189.0)
  tab.pointer_down()
  wait(2_500ms)
  tab.point_at(css("#patch-bay"), 30.0, 60.0)
  expect place(tab) == "AB, Bar 2" and tab.is_visible("Wires in room A")
  tab.pointer_up()
  expect tab.is_visible("Wires in room B") and tab.count(css(".cable")) == 0
  pick_stop(tab, 1)
  expect tab.texts(css(".cable")) == ["+3"]
}
