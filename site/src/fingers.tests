import test_tabs { BrowserTab, css }
import ./helpers { carpet_y, gap_y, lane, open_phone, phone_x, piles }

with test_tabs

fn music(tab: BrowserTab) -> List<Text> { tab.texts(css(".pile, .knob, .cable")) }

test "a second finger takes back what the first did, on a floor or a knob" {
  tab = open_phone(width: 390)
  (before, y) = (music(tab), each(carpet_y(2), gap_y(11)))
  tab.finger_down(lane("kick"), phone_x(6), y)
  tab.finger_move(lane("kick"), phone_x(8), y - 6.0)
  expect music(tab) != before

  tab.finger_down(lane("snare"), phone_x(9), gap_y(6), finger: 2)
  expect music(tab) == before
  tab.finger_move(lane("kick"), phone_x(3), y - 20.0)
  tab.finger_move(lane("snare"), phone_x(11), carpet_y(6), finger: 2)
  tab.finger_up()
  tab.finger_move(lane("snare"), phone_x(14), carpet_y(2), finger: 2)
  tab.finger_up(finger: 2)
  expect music(tab) == before and tab.is_disabled("Undo") and tab.stored_keys(:local).is_empty()

  tab.finger_down(lane("kick"), phone_x(12), carpet_y(6))
  tab.finger_move(lane("kick"), phone_x(15), carpet_y(6))
  tab.finger_up()
  expect piles(tab, "kick") == "8311234431006666"
}
