import test_tabs { css, open_tab, wait }
import ./helpers { Ear }
import ./speaker { Speaker }

with test_tabs, Speaker = Ear {}

test "the drummers who can pay are zapped, and each meter shows what's kept" {
  tab = open_tab("/")
  expect tab.texts(css(".held")) == List.filled(5, "holds 0")
  tab.click("Play")

  // By the seventh step, the hat has gathered 20 and spent 17. The bell has gathered 18, had 4 by
  // wire and spent 11.
  wait(1_050ms)
  expect tab.texts(css(".held")) == ["holds 3", "holds 1", "holds 3", "holds 9", "holds 11"]
  expect tab.count(css(".zapped")) == 2 and tab.count(css(".spark")) == 2
  expect tab.count(css(".kick .zapped, .hat .zapped")) == 2
  expect tab.attribute(css(".kick .flare"), "cx") == "416"

  tab.click("Stop")
  expect tab.count(css(".spark")) == 0 and tab.texts(css(".kick .held")) == ["holds 0"]
}
