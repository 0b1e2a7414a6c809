import test_tabs { becomes_true, css, open_tab, wait }
import ./helpers { Ear }
import ./speaker { Speaker }

with test_tabs, Speaker = Ear {}

test "the drummers who can pay are zapped, and each meter shows what's kept" {
  tab = open_tab("/")
  expect tab.texts(css(".held")) == List.filled(5, "holds 0")
  tab.click("Play")

  // By the seventh step, the hat has gathered 20 and spent 17. The bell has gathered 18, had 4 by
  // wire and spent 11.
  wait(1_050ms)
  expect tab.texts(css(".held")) == ["holds 3", "holds 1", "holds 3", "holds 9", "holds 11"]
  expect tab.count(css(".zapped")) == 2 and tab.count(css(".spark")) == 2
  expect tab.count(css(".kick .zapped, .hat .zapped")) == 2
  expect tab.attribute(css(".kick .flare"), "cx") == "416"
  expect tab.texts(css(".cable.live")) == ["+2"]

  tab.click("Stop")
  expect tab.count(css(".spark")) == 0 and tab.texts(css(".kick .held")) == ["holds 0"]
}

test "a drummer's finger is at the knob as it fires" {
  tab = open_tab("/")
  tab.click("Play")
  expect becomes_true(1s, () => tab.count(css(".snare .zapped")) == 1)
  expect (tab.attribute(css(".snare .figure"), "transform") else "").starts_with("translate(304.")
}
