import test_tabs { BrowserTab, css, open_tab, role, wait }
import ./helpers {
  Ear, carpet_y, click_at, download_from, first_kick_piles, largest_song, link_to, listed,
  old_sock_hop, pick_stop, piles, place, save_and_spend, set_bars, touch_screen,
}
import ./speaker { Speaker }

with test_tabs, Speaker = Ear {}

fn stops(tab: BrowserTab) -> List<Text> { tab.texts(css(".stop")) }

test "an old link is room A for one bar, and its stop sets the length of the loop" {
  tab = open_tab("/#{old_sock_hop}")
  expect stops(tab) == ["A 1 of 1"] and tab.attribute("Grounded", "aria-pressed") == "false"
  expect tab.texts(css(".preview h2")) == ["Repeats every 12 bars"]
    and tab.count(css(".lead-in")) == 1
  for (bars, length) in [(8, 24), (16, 48), (7, 84), (4, 12)] {
    set_bars(tab, bars)
    expect tab.texts(css(".preview h2")) == ["Repeats every {length} bars"]
  }

  tab.click("Grounded")
  expect tab.texts(css(".preview h2")) == ["Repeats every 4 bars"]
    and tab.count(css(".lead-in")) == 0
  tab.click("Go to bar 4")
  expect tab.texts(css(".ledger td:nth-child(6)")) == ["0", "0", "17", "1", "10"]
  download_from(tab)
  expect tab.downloads()[0].body.size == 44 + 2 * 44_100 * 96 / 10
}

fn kick_in_bar(tab: BrowserTab, bar: Int) -> Text {
  tab.click("Go to bar {bar}")
  piles(tab, "kick")
}

test "rooms are added, visited again and removed, and each edit is one step to undo" {
  tab = open_tab("/")
  tab.click("New room")
  tab.click("New room")
  pick_stop(tab, 2)
  tab.click("Visit again")
  expect place(tab) == "ABCB, Bar 4"

  click_at(tab, "kick", 0, carpet_y(2))
  (plain, painted) = (first_kick_piles, "2311234431001234")
  expect [1, 2, 3, 4].map(bar => kick_in_bar(tab, bar)) == [plain, painted, plain, painted]

  tab.click("Remove this stop")
  expect place(tab) == "ABC, Bar 3"
  pick_stop(tab, 2)
  tab.click("Remove this stop")
  expect place(tab) == "AC, Bar 1"
  pick_stop(tab, 2)
  tab.click("New room")
  expect place(tab) == "ACB, Bar 3" and piles(tab, "kick") == plain

  for _ in 0..3 { tab.click("Undo") }
  expect place(tab).starts_with("ABCB,") and kick_in_bar(tab, 4) == painted
}

test "the route marks the present stop and its bar, and a picked stop starts in the first lap" {
  tab = open_tab(link_to(save_and_spend("A2 B3 A1")))
  tab.click("Go to bar 4")
  expect stops(tab) == ["A 2 bars", "B 2 of 3", "A 1 bar"]
  expect tab.attribute(css(".stop[aria-current=true]"), "aria-label")
    == "Stop 2: room B, bar 2 of 3"
  tab.click("Go to bar 7")
  expect stops(tab) == ["A 1 of 2", "B 3 bars", "A 1 bar"]
  pick_stop(tab, 3)
  expect place(tab) == "ABA, Bar 6" and tab.is_visible("Not kept yet")
}

test "by the keys alone, each edit goes to its stop's first bar, and is saved" {
  tab = open_tab(link_to(save_and_spend("A2 B3")))
  tab.press_in("Stop 2: room B, 3 bars", "enter")
  tab.press("]")
  tab.press_in("Grounded", "enter")
  expect place(tab) == "AB, Bar 3" and listed(tab) == ["Shared groove Open 120 bpm"]
  tab.press_in("Move earlier", "enter")
  expect place(tab) == "BA, Bar 1" and tab.is_focused(role(:button, "Move earlier"))
  tab.press_in("Bars at this stop", "down")
  tab.press_in("Move later", "enter")
  expect place(tab) == "AB, Bar 3" and open_tab("/").is_visible("Stop 2: room B, 4 bars, grounded")
  tab.press("[")
  tab.press_in("Remove this stop", "enter")
  expect place(tab) == "B, Bar 1" and tab.is_focused(role(:button, "Remove this stop"))
}

test "what would make a lap too long is refused, and the page says why" {
  button = each("New room", "Visit again", "")
  tab = open_tab(
    link_to(save_and_spend(if button == "" { "A1 B15 A16 B16 A16" } else { "A16 B16 A16 B16" }))
  )
  tab.click("Next bar")
  before = stops(tab)
  if button == "" { set_bars(tab, 16) } else { tab.click(button) }
  expect tab.is_visible("A lap can have up to 64 bars, and that would make it longer.")
  expect stops(tab) == before and tab.is_visible("Not kept yet")
  expect tab.value("Bars at this stop") == if button == "" { "15" } else { "16" }
}

test "while it plays, the mark moves on, and the controls stay with the stop that was picked" {
  tab = open_tab(link_to(save_and_spend("A1 B2")))
  tab.set_frame_rate(5)
  tab.click("Play")
  wait(4_500ms)
  expect stops(tab) == ["A 1 bar", "B 2 of 2"] and tab.texts(css("#picked-stop")) == ["Stop 1 · A"]
  tab.click("New room")
  expect place(tab) == "ABC, Bar 4" and tab.texts(css("#lane-kick .knob")).size == 3
  wait(2_500ms)
  expect place(tab) == "ABC, Bar 5"
  tab.click("Remove this stop")
  expect place(tab) == "AB, Bar 2"
}

test "two tabs follow each other's route, even when the room on show is removed" {
  first = open_tab(link_to(save_and_spend("A1 B1")))
  first.click("Keep")
  second = open_tab("/")
  for tab in [first, second] { pick_stop(tab, 2) }
  first.click("Remove this stop")
  expect stops(second) == ["A 1 of 1"] and piles(second, "kick") == "1111111111111111"
  second.click("New room")
  expect first.count(css(".stop")) == 2
}

test "the longest route fits a phone, and a finger can change it" {
  tab = touch_screen(360, 740).open(link_to(largest_song().route))
  expect not tab.overflows_horizontally(css("html"))
  tab.tap("Stop 16: room H, 1 bar, grounded")
  tab.tap("Move earlier")
  tab.tap("Grounded")
  expect tab.is_visible("Stop 15: room H, bar 1 of 1")
}

test "the grounding button says in words whether it's on, on a phone too" {
  (width, off, on) = each((1280, "Not grounded", "Grounded"), (360, "off", "on"))
  tab = open_tab("/")
  tab.resize(width, 740)
  expect tab.texts(css(".route .grounding")) == [off]
  before = tab.bounding_box(css(".route .grounding"))
  tab.click(css(".route .grounding"))
  expect tab.texts(css(".route .grounding")) == [on]
  expect tab.bounding_box(css(".route .grounding")).width == before.width
}

test "three stops and their controls share one row on a small laptop" {
  tab = open_tab(link_to(save_and_spend("A1 B1 A1")))
  tab.resize(1250, 800)
  expect tab.bounding_box(css(".route")).height < 50.0
}
