import test_tabs { BrowserTab, css, open_tab, wait }
import ./helpers { Ear, link_to, lone_kick, route_of, save_and_spend }
import ./speaker { Speaker }

with test_tabs, Speaker = Ear {}

fn leftovers_of(tab: BrowserTab, bar: Int) -> Text {
  tab.texts(css("[aria-label='Go to bar {bar}'] .leftover")).join(" ")
}

test "the preview shows each bar up to the repeat, and marks the leftovers that match" {
  tab = open_tab("/")
  expect tab.texts(css(".preview h2, .counter span")) == List.filled(2, "Repeats every 12 bars")
  expect tab.is_visible(
    "Bar 13 leaves every lane the same charge as bar 1 did, so it goes back to bar 2."
  )
  expect tab.count(css(".bar")) == 13
  expect tab.texts(css(".matched .title")) == ["1 · lead-in", "13"]
  expect leftovers_of(tab, 1) == "10 7 5 4 3" and leftovers_of(tab, 13) == "10 7 5 4 3"
  expect leftovers_of(tab, 2) == "0 0 10 8 8"

  // The kick's second bar has hits on steps 0, 6, 10 and 15.
  expect tab.attribute(css("[aria-label='Go to bar 2'] .kick .hits"), "d")
    == "M7.0 -1v2M35.8 -1v2M55.0 -1v2M79.0 -1v2"
}

test "choosing a bar shows it in the lanes, and the last leads back into the loop" {
  tab = open_tab("/")
  tab.click("Previous bar")
  expect tab.texts(css(".counter b")) == ["Bar 1"]
  tab.click("Go to bar 13")
  tab.click("Next bar")
  expect tab.texts(css(".counter b, [aria-current=true] .title")) == ["Bar 2", "2"]
  expect tab.texts(css("#lane-snare .carried")) == ["in 7", "out 0"]
  tab.click("Back to bar 1")
  expect tab.texts(css("#lane-snare .carried")) == ["in 0", "out 7"]
}

test "playing past the last bar skips the lead-in" {
  tab = open_tab("/")
  tab.click("Play")
  wait(1s)
  tab.click("Go to bar 13")
  wait(2s)
  expect tab.texts(css(".counter b")) == ["Bar 13"]
  wait(1s)
  expect tab.texts(css(".counter b")) == ["Bar 2"]
}

// Three lanes gather one unit a bar, for knobs of 7, 11 and 13. They meet again after 1,001 bars.
test "a song with no repeat in sight says so, and can be stepped past the horizon" {
  bare = "0".repeat(30)
  tab = open_tab("/#v1-120-0--17{bare}1b{bare}1d{bare}00{bare}00{bare}")
  expect tab.texts(css(".preview h2")) == ["No repeat within 999 bars"]
  tab.type("Go to bar", "999")
  expect tab.texts(css(".preview label")) == ["Bars 991 to 999 of 999"]
  expect leftovers_of(tab, 999) == "5 9 11 0 0" and tab.count(css(".matched")) == 0
  tab.click("Next bar")
  tab.click("Next bar")
  expect tab.texts(css(".counter b, .fires")) == ["Bar 1001", "7", "11", "13"]

  // Undo brings back a lead-in of 1 and a loop of 12, in which bar 1001 is bar 5.
  tab.click("Undo")
  expect tab.texts(css(".counter b")) == ["Bar 5"]
}

test "the preview names each bar's room, and marks the last bar of a grounded stop" {
  tab = open_tab(link_to(save_and_spend("A1 B2! A1")))
  expect tab.texts(css(".bar .room")) == ["A", "B", "B", "A", "A", "B", "B"]
  expect tab.texts(css(".bar:has(.earth) .title")) == ["3 · lead-in", "7"]
  expect tab.attribute("Go to bar 3", "aria-description") == "Room B, grounded"
  expect tab.texts(css(".bar .kick .leftover")) == ["16", "6", "0", "16", "24", "4", "0"]
  expect tab.is_visible(
    "Bar 7 leaves every lane the same charge as bar 3 did, at the same place in the route, so it goes back to bar 4."
  )
}

test "the preview follows the turns, and says that they have to come round too" {
  (stop, place) = each(("A1", "the knobs' turns"), ("A4", "the route and the knobs' turns"))
  tab = open_tab(link_to(route_of(stop, [lone_kick(:last_of_four)])))
  expect tab.texts(css(".bar .kick .leftover")).join(" ") == "4 8 12 12 16 20 24 24 24 24 24"
  expect tab.texts(css(".bar:has(.kick .hits[d^=M]) .title")) == ["4 · lead-in", "8"]
  expect tab.texts(css(".preview hgroup > *")) == [
    "Repeats every 4 bars",
    "Bar 11 leaves every lane the same charge as bar 7 did, at the same place in {place}, so it goes back to bar 8.",
  ]
}
