// Songs of several rooms: where an edit goes, where Undo goes, and what's saved.
import test_tabs { BrowserTab, css, open_tab }
import ./helpers {
  choose, copy_code, knobs, lane, largest_song, link_to, pick_stop, piles, place, route_of,
  save_and_spend,
}
import ./room { Room, Wire }
import ./song_code

with test_tabs

test "the lanes and the wires show the present bar's room, and an edit changes only that" {
  tab = open_tab(link_to(save_and_spend("A1 B1 A1")))
  tab.click("Next bar")
  expect knobs(tab, "kick") == "10 10 10"
  tab.press_in(lane("kick"), "2")
  tab.click("Add a wire")
  expect piles(tab, "kick") == "2000000000000000" and tab.count(css(".cable")) == 1
  tab.click("Next bar")
  expect piles(tab, "kick") == "1111111111111111" and tab.count(css(".cable, .knob")) == 0
}

test "a wire that's cut in a new room stays in the old one, and Undo goes to where it was cut" {
  var room = Room { wires: [Wire { from: :kick, to: :snare, effect: :charges, amount: 3 }] }
  room.lay(:kick, "0000000000000005", [(15, 2)])
  tab = open_tab(link_to(route_of("A2!", [room])))
  expect tab.texts(css(".ledger tbody tr"))[..2] == ["Kick 0 5 0 2 0 3", "Snare 0 0 3 0 0 3"]
  tab.click("Next bar")
  expect tab.texts(css(".ledger tbody tr"))[..2] == ["Kick 3 5 0 2 6 0", "Snare 3 0 3 0 6 0"]

  tab.click("New room")
  tab.click("Cut wire 1")
  expect tab.count(css(".cable")) == 0
  pick_stop(tab, 1)
  expect tab.texts(css(".cable")) == ["+3"]
  tab.click("Undo")
  expect place(tab) == "AB, Bar 3"
    and tab.is_visible("Wires in room B")
    and tab.texts(css(".cable")) == ["+3"]
}

test "Undo and Redo go to the first bar of another room, and stay put in the one that's shown" {
  tab = open_tab(link_to(save_and_spend("A2 B2 A1 B1")))
  tab.set_storage_full(each(false, true))
  pick_stop(tab, 4)
  tab.press_in(lane("tom"), "5")
  tab.press("ctrl+z")
  expect place(tab) == "ABAB, Bar 6"
  pick_stop(tab, 3)
  tab.press("ctrl+shift+z")
  expect place(tab) == "ABAB, Bar 3" and piles(tab, "tom") == "5000000000000000"
}

// The bar and its room, and the stop that the controls act on.
fn whereabouts(tab: BrowserTab) -> List<Text> {
  [place(tab)] + tab.texts(css("#picked-stop, .ruler .room"))
}

test "Undo goes to the room that it brings back, and Redo stays at that bar" {
  tab = open_tab("/")
  choose(tab, "Big drop")
  pick_stop(tab, 2)
  tab.click("Remove this stop")
  expect whereabouts(tab) == ["AC, Bar 1", "Stop 1 · A", "Room A"]
  expect tab.texts(css(".preview h2")) == ["Repeats every 12 bars"]
  tab.click("Undo")
  expect whereabouts(tab) == ["ABC, Bar 9", "Stop 2 · B", "Room B"]
  tab.click("Redo")
  expect whereabouts(tab) == ["AC, Bar 9", "Stop 2 · C", "Room C"]
}

test "undoing a tempo, or an opening, stays in the same bar" {
  tab = open_tab(link_to(save_and_spend("A1 B1")))
  tab.press_in("Tempo", "right")
  tab.visit(link_to(route_of("A1 B1", [Room {}, Room {}])))
  tab.click("Next bar")
  for _ in 0..2 {
    tab.click("Undo")
    expect place(tab) == "AB, Bar 2"
  }

  expect tab.value("Tempo") == "120"
}

test "the largest song is the same after a reload and through a link, unless that's cut short" {
  whole = song_code.encode(largest_song())
  tab = open_tab("/#{whole}")
  tab.click("Keep")
  tab.reload()
  expect tab.address() == "/" and copy_code(tab) == whole and copy_code(open_tab("/")) == whole

  friend = open_tab("/#{whole.first_bytes(whole.size - 1)}", browser: "friend")
  expect friend.is_visible("That link is damaged, so its groove couldn't be opened.")
}

test "a link to one room for one bar is copied in the short form only if that's room A" {
  room = "-13" + "0".repeat(158)
  in_room_b = "v2-90-5-110.x.{room}.x.x.x.x.x.x"
  (opened, letter, copied) =
    each(("v2-90-5-010.{room}.x.x.x.x.x.x.x", "A", "v1-90-5-{room}"), (in_room_b, "B", in_room_b))
  tab = open_tab("/#{opened}")
  expect tab.texts(css(".stop")) == ["{letter} 1 of 1"] and knobs(tab, "kick") == "3"
  expect tab.texts(css(".preview h2")) == ["Repeats every 3 bars"] and copy_code(tab) == copied
}
