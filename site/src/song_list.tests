import test_tabs { css, open_tab }
import ./helpers {
  choose, first_kick_piles, lane, listed, open_my_song, pick_song, piles, set_tempo, shown,
}
import ./presets { Preset }
import ./song_code

with test_tabs

test "the old page's song is listed, and three rolls of the dice leave it there" {
  tab = open_my_song()
  expect listed(tab) == ["My song Open 90 bpm"]
  for _ in 0..3 { tab.click("Surprise me") }
  (roll, music) = (shown(tab), tab.texts(css(".pile, .knob")))
  tab.reload()
  expect roll.starts_with("Surprise, Not kept yet") and shown(tab) == roll
  expect tab.texts(css(".pile, .knob")) == music and listed(tab) == ["My song 90 bpm"]
  pick_song(tab, "My song")
  expect shown(tab) == "My song 90" and piles(tab, "kick") == first_kick_piles
}

test "a friend's song joins the list when its tempo is nudged" {
  tab = open_my_song()
  tab.visit("/#{song_code.encode(Preset.shag_disco.song())}")
  expect shown(tab) == "Shared groove, Not kept yet 120" and listed(tab) == ["My song 90 bpm"]
  set_tempo(tab, 121)
  tab.close()
  expect listed(open_tab("/")) == ["Shared groove Open 121 bpm", "My song 90 bpm"]
}

test "a new song is named after where it came from" {
  tab = open_tab("/")
  tab.click("My songs")
  expect tab.is_visible("There are none yet. Change a song, or press Keep, and it joins this list.")
  tab.press("escape")
  tab.click("Keep")
  choose(tab, "Bare floors")
  tab.reload()
  tab.press_in(lane("kick"), "2")
  tab.click("Keep a copy")
  expect listed(tab) == ["Untitled 2 Open 100 bpm", "Untitled 100 bpm", "Sock hop 100 bpm"]
}

test "a double click on Keep adds one song" {
  tab = open_tab("/")
  tab.double_click("Keep")
  expect listed(tab) == ["Sock hop Open 100 bpm"]
}

test "a song is picked by the keys, and opens at bar 1" {
  tab = open_my_song()
  choose(tab, "Slow storm")
  tab.press_in("Keep", "enter")
  expect tab.is_focused("Keep a copy")
  tab.click("Go to bar 3")
  tab.press_in("My songs", "enter")
  expect tab.is_focused(css(".pick", showing: "Slow storm"))
  tab.press("tab")
  tab.press("space")
  expect shown(tab) == "My song 90" and tab.texts(css(".counter b")) == ["Bar 1"]
  expect tab.is_focused("My songs") and tab.is_visible("Play")
}

test "Undo and Redo step through changes and openings, and take no song off the list" {
  tab = open_my_song()
  set_tempo(tab, 95)
  choose(tab, "Slow storm")
  set_tempo(tab, 86)
  for expected in ["Slow storm 84", "My song 95", "My song 90"] {
    tab.click("Undo")
    expect shown(tab) == expected
  }

  expect tab.is_disabled("Undo") and listed(tab) == ["Slow storm 84 bpm", "My song Open 90 bpm"]
  for _ in 0..3 { tab.click("Redo") }
  expect tab.is_disabled("Redo") and listed(tab) == ["Slow storm Open 86 bpm", "My song 95 bpm"]
}
