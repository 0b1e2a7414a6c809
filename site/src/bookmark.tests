import test_tabs { open_tab }
import ./helpers { choose, open_my_song, pick_song, set_tempo, shown }

with test_tabs

test "the plain address opens the song that was last opened or changed, and a reload the tab's own" {
  set_time_limit(120s)

  (first, second) = (open_my_song(), open_tab("/"))
  choose(second, "Slow storm")
  second.click("Keep")
  first.reload()
  expect shown(first) == "My song 90" and shown(open_tab("/")) == "Slow storm 84"

  set_tempo(first, 91)
  expect shown(open_tab("/")) == "My song 91"
  pick_song(second, "Slow storm")
  choose(second, "Shag disco")
  first.visit("/")
  expect shown(first) == "Slow storm 84"
}

test "the first visit's song survives a reload, though another tab has since kept one" {
  (first, second) = (open_tab("/"), open_tab("/"))
  set_tempo(second, 70)
  first.reload()
  expect shown(first) == "Sock hop, Not kept yet 100"
}

test "a bookmark that can't be read leads to the newest song" {
  tab = open_my_song()
  tab.click("Keep a copy")
  pick_song(tab, "My song")
  tab.store(:local, "last-song", "nonsense")
  tab.store(:session, "open-song", "nonsense")
  tab.reload()
  expect shown(tab) == "My song 2 90"
}
