import test_tabs { css, open_tab }

with test_tabs

// In the first song's first bar, the kick gathers 8 and spends it, gathers 14 and spends 11,
// gathers 8 and spends 11, and then has only 10 for the last knob.
test "a lane shows its carpet, its knobs, and which of them fire" {
  tab = open_tab("/")
  expect tab.texts(css("#lane-kick .pile")).join("") == "8311234431001234"
  expect tab.texts(css("#lane-kick .knob")) == ["8", "11", "11", "20"]
  expect tab.texts(css("#lane-kick .knob.fires")) == ["8", "11", "11"]
  expect tab.texts(css("#lane-kick .carried")) == ["in 0", "out 10"]
  expect tab.texts(css("#lane-bell .transfer")) == ["+2", "+2", "+2"]
}

test "the swell just touches a knob that takes all of the charge" {
  tab = open_tab("/")
  expect tab.attribute(css("#lane-kick circle[cx='80']"), "cy") == "46"
  swell = tab.attribute(css("#lane-kick .swell"), "d") else ""
  expect swell.starts_with("M0.0,79.0 52.0,79.0 80.0,55.0 80.0,79.0 136.0,70.0")
  expect swell.contains("416.0,37.0 416.0,70.0") and swell.ends_with("1000.0,49.0")
}
