import test_tabs { css, open_blank_tab, open_tab, wait }
import ./helpers {
  choose, delete_song, first_kick_piles, lane, listed, open_my_song, pick_song, piles, rename_song,
  set_tempo, shown, touch_screen,
}
import ./presets { Preset }
import ./song_code

with test_tabs

test "the old page's song is listed, and three rolls of the dice leave it there" {
  tab = open_my_song()
  expect listed(tab) == ["My song Open 90 bpm"]
  for _ in 0..3 { tab.click("Surprise me") }
  (roll, music) = (shown(tab), tab.texts(css(".pile, .knob")))
  tab.reload()
  expect roll.starts_with("Surprise, Not kept yet") and shown(tab) == roll
  expect tab.texts(css(".pile, .knob")) == music and listed(tab) == ["My song 90 bpm"]
  pick_song(tab, "My song")
  expect shown(tab) == "My song 90" and piles(tab, "kick") == first_kick_piles
}

test "a friend's song joins the list when its tempo is nudged" {
  tab = open_my_song()
  tab.visit("/#{song_code.encode(Preset.shag_disco.song())}")
  expect shown(tab) == "Shared groove, Not kept yet 120" and listed(tab) == ["My song 90 bpm"]
  set_tempo(tab, 121)
  tab.close()
  expect listed(open_tab("/")) == ["Shared groove Open 121 bpm", "My song 90 bpm"]
}

test "a new song is named after where it came from" {
  tab = open_tab("/")
  tab.click("My songs")
  expect tab.is_visible("There are none yet. Change a song, or press Keep, and it joins this list.")
  tab.press("escape")
  tab.click("Keep")
  choose(tab, "Bare floors")
  tab.reload()
  tab.press_in(lane("kick"), "2")
  tab.click("Keep a copy")
  expect listed(tab) == ["Untitled 2 Open 100 bpm", "Untitled 100 bpm", "Sock hop 100 bpm"]
}

test "a double click on Keep adds one song" {
  tab = open_tab("/")
  tab.double_click("Keep")
  expect listed(tab) == ["Sock hop Open 100 bpm"]
}

test "a song is picked by the keys, and opens at bar 1" {
  tab = open_my_song()
  choose(tab, "Slow storm")
  tab.press_in("Keep", "enter")
  expect tab.is_focused("Keep a copy")
  tab.click("Go to bar 3")
  tab.press_in("My songs", "enter")
  expect tab.is_focused(css(".pick", showing: "Slow storm"))
  for _ in 0..3 { tab.press("tab") }
  tab.press("space")
  expect shown(tab) == "My song 90" and tab.texts(css(".counter b")) == ["Bar 1"]
  expect tab.is_focused("My songs") and tab.is_visible("Play")
}

test "Undo and Redo step through changes and openings, and take no song off the list" {
  tab = open_my_song()
  set_tempo(tab, 95)
  choose(tab, "Slow storm")
  set_tempo(tab, 86)
  for expected in ["Slow storm 84", "My song 95", "My song 90"] {
    tab.click("Undo")
    expect shown(tab) == expected
  }

  expect tab.is_disabled("Undo") and listed(tab) == ["Slow storm 84 bpm", "My song Open 90 bpm"]
  for _ in 0..3 { tab.click("Redo") }
  expect tab.is_disabled("Redo") and listed(tab) == ["Slow storm Open 86 bpm", "My song 95 bpm"]
}

test "a deleted song's name is free again" {
  tab = open_tab("/")
  expect shown(tab) == "Sock hop, Not kept yet 100" and listed(tab).is_empty()
  tab.press_in(lane("kick"), "2")
  expect listed(tab) == ["Sock hop Open 100 bpm"]
  choose(tab, "Sock hop")
  tab.press_in(lane("kick"), "3")
  expect listed(tab) == ["Sock hop 2 Open 100 bpm", "Sock hop 100 bpm"]
  delete_song(tab, "Sock hop")
  choose(tab, "Sock hop")
  tab.click("Keep")
  expect listed(tab) == ["Sock hop Open 100 bpm", "Sock hop 2 100 bpm"]
}

test "Delete asks first, and Undo doesn't put the song back" {
  tab = open_my_song()
  set_tempo(tab, 95)
  tab.click("My songs")
  tab.click("Delete My song")
  expect tab.is_visible("Delete “My song”?")
  tab.click("Cancel")
  tab.click("Close")
  expect listed(tab) == ["My song Open 95 bpm"]

  delete_song(tab, "My song")
  tab.click("Undo")
  expect shown(tab) == "My song, Not kept yet 90"
  tab.reload()
  expect shown(tab) == "My song, Not kept yet 90" and listed(tab).is_empty()
  expect shown(open_tab("/")) == "Sock hop, Not kept yet 100"
}

test "a name is trimmed and shown as typed, and a copy is a song of its own" {
  set_time_limit(120s)

  tab = open_my_song()
  for typed in ["  Verse idea  ", "   ", "a".repeat(41)] {
    rename_song(tab, if typed.contains("Verse") { "My song" } else { "Verse idea" }, typed)
    expect listed(tab) == ["Verse idea Open 90 bpm"] and tab.is_disabled("Undo")
  }

  tab.click("Keep a copy")
  tab.press_in(lane("kick"), "2")
  expect shown(tab) == "Verse idea 2 90" and piles(tab, "kick") != first_kick_piles
  pick_song(tab, "Verse idea")
  expect piles(tab, "kick") == first_kick_piles

  rename_song(tab, "Verse idea", "<b>é</b>")
  expect shown(tab) == "<b>é</b> 90"
  tab.reload()
  expect listed(tab) == ["Verse idea 2 90 bpm", "<b>é</b> Open 90 bpm"]
}

test "a name that's refused is explained, and Escape leaves the list open" {
  tab = open_my_song()
  tab.click("My songs")
  tab.press_in("Rename My song", "enter")
  expect tab.is_focused("New name") and tab.value("New name") == "My song"
  tab.type("New name", " ")
  tab.press("enter")
  expect tab.is_visible("A name needs 1 to 40 characters.")
  tab.press("escape")
  expect tab.is_focused("Rename My song") and not tab.is_visible("New name")
}

test "the longest name and its copy fit a phone, where a finger picks a song" {
  (tab, long_name) = (touch_screen(360, 740).open("/"), "W".repeat(40))
  tab.tap("Keep")
  rename_song(tab, "Sock hop", long_name)

  // Close was just under this button, so a tap at once would be the second half of a double one.
  wait(500ms)
  tab.tap("Keep a copy")
  tab.reload()
  expect shown(tab) == "{long_name} 2 100" and not tab.overflows_horizontally(css("html"))
  tab.tap("My songs")
  expect not tab.overflows_horizontally(css(".song-list, .song-list ul"))
  tab.tap(css(".song .name", text: long_name))
  expect shown(tab) == "{long_name} 100"
}

test "a long list opens at the open song, and the keys go through it in order" {
  set_time_limit(120s)

  tab = open_blank_tab()
  music = song_code.encode(Preset.sock_hop.song())
  for place in 1..=300 {
    tab.store(
      :local,
      "songs/{place}",
      "\{\"name\":\"Hop {place}\",\"place\":{place},\"music\":\"{music}\"}",
    )
  }

  tab.store(:local, "last-song", "100")
  tab.visit("/")
  tab.press_in("My songs", "enter")
  expect tab.texts(css(":focus .name")) == ["Hop 100"]

  // The open song's row mustn't take the focus back when it's scrolled into view again.
  for _ in 0..3 { tab.press("tab") }
  for distance in [-5_000.0, 5_000.0] { tab.scroll_by(css(".song-list ul"), 0.0, distance) }
  for _ in 0..3 * 29 { tab.press("tab") }
  expect tab.texts(css(":focus .name")) == ["Hop 70"]
}
