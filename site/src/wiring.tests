import test_tabs { BrowserTab, css, open_tab }

with test_tabs

// Drags from the snare's socket, and lets go at this height.
fn pull_from_snare(tab: BrowserTab, y: F64) {
  tab.point_at(css("#patch-bay"), 20.0, 189.0)
  tab.pointer_down()
  tab.point_at(css("#patch-bay"), 30.0, y)
  tab.pointer_up()
}

test "a wire that's dragged to a lane charges it at each spark" {
  tab = open_tab("/")
  pull_from_snare(tab, 60.0)
  expect tab.value("Wire 3 from") == "snare" and tab.value("Wire 3 to") == "kick"
  expect tab.texts(css(".cable")) == ["+2", "−2", "+3"]
  expect tab.texts(css("#lane-kick .transfer")) == ["+3", "+3"]
}

test "a wire that's dropped in its own lane, or outside them all, isn't added" {
  tab = open_tab("/")
  pull_from_snare(tab, each(200.0, -20.0))
  expect tab.count(css(".cable")) == 2 and tab.count(css(".loose")) == 0
}

test "a wire can be changed and cut" {
  tab = open_tab("/")
  tab.type("Wire 1 effect", "drains")
  tab.type("Wire 1 amount", "by 5")

  // The bell holds 2, 5 and 6 when the kick sparks.
  expect tab.texts(css("#lane-bell .transfer")) == ["−2", "−5", "−5"]
  tab.click("Cut wire 1")
  expect tab.texts(css(".cable")) == ["−2"] and tab.value("Wire 1 from") == "tom"
}

test "a wire that would join a lane to itself turns round" {
  tab = open_tab("/")
  tab.type("Wire 1 to", "Kick")
  expect tab.value("Wire 1 from") == "bell" and tab.value("Wire 1 to") == "kick"
  tab.type("Wire 1 from", "Kick")
  expect tab.value("Wire 1 from") == "kick" and tab.value("Wire 1 to") == "bell"
}

test "moving one end of a wire leaves the other where it was" {
  tab = open_tab("/")
  tab.type("Wire 1 from", "Hat")
  expect tab.value("Wire 1 from") == "hat" and tab.value("Wire 1 to") == "bell"
  tab.type("Wire 1 to", "Tom")
  expect tab.value("Wire 1 from") == "hat" and tab.value("Wire 1 to") == "tom"
}

test "there's no ninth wire" {
  tab = open_tab("/")
  for _ in 0..6 { tab.click("Add a wire") }
  expect tab.is_disabled("Add a wire")
  pull_from_snare(tab, 300.0)
  expect tab.count(css(".cable")) == 8 and tab.is_visible("All 8 wires are in use. Cut one first.")
}

test "a wire is drawn from its lane's socket into the lane that it acts on" {
  tab = open_tab("/")
  expect (tab.attribute(css(".cable.drains path"), "d") else "").starts_with("M20 441 ")
  expect tab.attribute(css(".cable.drains text"), "y") == "293"
}

test "a context menu drops a wire that's being pulled, so that the lanes can leave the room" {
  tab = open_tab("/")
  tab.click("New room")
  tab.point_at(css("#patch-bay"), 20.0, 189.0)
  tab.pointer_down()
  tab.press("[")
  expect tab.is_visible("Wires in room B") and tab.count(css(".loose")) == 1
  tab.fire_event(css("#patch-bay"), "contextmenu")
  expect tab.is_visible("Wires in room A") and tab.count(css(".loose")) == 0
}
