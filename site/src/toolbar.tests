import test_tabs { becomes_true, css, open_tab }
import ./helpers {
  choose, copy_code, download_from, first_kick_piles, lane, listed, old_big_drop, old_sock_hop,
  piles, set_bars, shown, turns,
}

with test_tabs

test "a preset starts from its first bar, and can be undone" {
  tab = open_tab("/")
  tab.click("Go to bar 4")
  choose(tab, "Shag disco")
  expect tab.texts(css(".counter p > *")) == ["Bar 1", "Repeats every 4 bars"]
  expect tab.value("Tempo") == "120"
  tab.click("Undo")
  expect piles(tab, "kick") == first_kick_piles and tab.value("Tempo") == "100"
}

test "bare floors have no carpet, knobs or wires" {
  tab = open_tab("/")
  choose(tab, "Bare floors")
  expect tab.count(css(".strands, .knob, .cable")) == 0
  expect tab.texts(css("#lane-hat .hint"))
    == ["Click up here to hang a doorknob", "Drag along here to paint carpet"]
  expect tab.is_visible("Bar 1 leaves every lane empty, so it goes back to bar 1.")
}

test "a mute is no part of a song and lasts until a reload, and Bare floors keeps the pace" {
  tab = open_tab("/")
  tab.click("Mute Kick")
  expect tab.is_disabled("Undo") and listed(tab) == [] and copy_code(tab) == old_sock_hop

  choose(tab, "Big drop")
  choose(tab, "Bare floors")
  expect tab.attribute("Mute Kick", "aria-pressed") == "true"
  expect shown(tab) == "Untitled, Not kept yet 124" and tab.value("Swing") == "0"
  expect tab.texts(css(".stop")) == ["A 1 of 1"]

  tab.reload()
  expect shown(tab) == "Untitled, Not kept yet 124"
  expect tab.attribute("Mute Kick", "aria-pressed") == "false"
}

test "each surprise is different" {
  tab = open_tab("/")
  tab.click("Surprise me")
  first = tab.texts(css(".pile"))
  expect piles(tab, "kick") != first_kick_piles
  tab.click("Surprise me")
  expect tab.texts(css(".pile")) != first
}

test "the download is a WAV file that's exactly one loop long" {
  tab = open_tab("/")
  choose(tab, "Shag disco")
  download_from(tab)
  expect tab.is_visible("Here's one whole loop, of 4 bars.")

  // Eight seconds, at two bytes a sample.
  body = tab.downloads()[0].body
  expect body.starts_with("RIFF") and body.size == 44 + 705_600 and body.le32(40) == 705_600
  expect body.le32(24) == 44_100 and body[44..].any(byte => byte != 0)
}

test "space picks a menu's item, and doesn't start the song" {
  tab = open_tab("/")
  tab.press_in("Grooves", "enter")
  tab.press("down")
  tab.press("space")
  expect tab.value("Tempo") == "120" and tab.is_visible("Play")
}

test "muted lanes are left out of the download" {
  tab = open_tab("/")
  choose(tab, "Shag disco")
  for name in ["Kick", "Snare", "Hat", "Tom", "Bell"] { tab.click("Mute {name}") }
  download_from(tab)
  expect tab.downloads()[0].body[44..].all(byte => byte == 0)
}

// The kick's only hit is on the second step, which is 6,615 samples in, and 1,323 more with swing.
test "the download follows the sliders" {
  tab = open_tab("/#v1-120-0--0011" + "0".repeat(156))
  tab.type("Tempo", "100")
  tab.type("Swing", "20")
  download_from(tab)
  expect tab.downloads()[0].body[44..].find_where(byte => byte != 0) == 2 * 7_938
}

// Lanes that come round in 5 and 13 bars repeat together in 65.
test "a loop that's too long is cut to 64 bars, and the page says so" {
  tab = open_tab("/#v1-180-0--15{"0".repeat(30)}1d{"0".repeat(126)}")
  download_from(tab)
  expect tab.is_visible("The loop is too long for one file, so here are the first 64 bars.")
  expect tab.downloads()[0].body.size == 44 + 2 * 64 * 58_800
}

test "a loop that's too long is cut to whole laps, and the page says how many bars that is" {
  set_time_limit(120s)

  tab = open_tab("/")
  for key in List.filled(15, "right") + ["l"] { tab.press_in(lane("kick"), key) }
  set_bars(tab, 7)
  expect turns(tab) == "4th" and tab.texts(css(".preview h2")) == ["Repeats every 84 bars"]
  download_from(tab)
  expect tab.is_visible("The loop is too long for one file, so here are the first 63 bars.")
}

test "a change while the file is being mixed doesn't get into it" {
  tab = open_tab("/")
  choose(tab, "Shag disco")
  tab.click("Download as WAV")
  tab.click("Undo")
  expect tab.downloads().is_empty() and becomes_true(1s, () => tab.downloads().size == 1)
  expect tab.downloads()[0].body.size == 44 + 705_600
  expect tab.is_visible("Here's one whole loop, of 4 bars.")
}

test "an old link is copied just as it came, and its preset still has that link" {
  (name, code) = each(("Sock hop", old_sock_hop), ("Big drop", old_big_drop))
  tab = open_tab("/#{code}")
  expect tab.is_visible("Shared groove") and copy_code(tab) == code
  choose(tab, name)
  expect copy_code(tab) == code
}
