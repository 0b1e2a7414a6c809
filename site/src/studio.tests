import random
import test_tabs { BrowserTab, css, open_blank_tab, open_tab }
import ./helpers {
  carpet_y, choose, copy_code, delete_song, first_kick_piles, knobs, lane, listed, open_my_song,
  pick_song, press_at, rename_song, piles, set_tempo, shown,
}

with test_tabs

const edited_piles = "2311234431001234"

// The kick has one tuft and one knob, and the other lanes are bare.
const link = "/#v1-90-5--13" + "0".repeat(158)

// Whether this text will still be in the browser once the tab has closed.
fn is_stored(tab: BrowserTab, text: Str) -> Bool {
  tab.stored_keys(:local).any(key => (tab.stored(:local, key) else "").contains(text))
}

test "your song outlasts the dice and a reload" {
  tab = open_tab("/")
  tab.press_in(lane("kick"), "2")
  mine = copy_code(tab)
  tab.click("Surprise me")
  tab.reload()
  expect is_stored(tab, mine)
  pick_song(tab, "Sock hop")
  expect copy_code(tab) == mine
}

test "your song outlasts a change to a friend's" {
  tab = open_tab("/")
  tab.press_in(lane("kick"), "2")
  mine = copy_code(tab)
  tab.visit(link)
  tab.press_in("Tempo", "right")
  expect tab.value("Tempo") == "91" and is_stored(tab, mine)
}

type Errand = paint | nudge_tempo | reload | preset | dice | bare_floors | link

fn all_stored(tab: BrowserTab) -> List<Text?> {
  tab.stored_keys(:local).map(key => tab.stored(:local, key))
}

test "in any session, every song that was changed stays saved, and looking saves nothing" {
  set_time_limit(120s)

  var rng = random.new(each(0..3))
  tabs = [open_tab("/"), open_tab("/")]

  // The songs that were changed and then left, and each tab's song if that has been changed.
  var left = List<Text>(), in_hand: List<Text?> = [none, none]
  for round in 0..30 {
    (which, errand) = (rng.below(2), Errand.all[rng.below(Errand.all.size)])
    (tab, before) = (tabs[which], all_stored(tabs[which]))
    match errand {
      :paint => tab.press_in(lane("tom"), if piles(tab, "tom")[0] == '8' { "1" } else { "8" })
      :nudge_tempo => tab.press_in("Tempo", "right")
      :reload => tab.reload()
      :preset => choose(tab, ["Sock hop", "Slow storm"][rng.below(2)])
      :dice => tab.click("Surprise me")
      :bare_floors => choose(tab, "Bare floors")
      :link => tab.visit(link.replace("-90-", "-{90 + round}-"))
    }

    if errand is :paint | :nudge_tempo {
      in_hand[which] = copy_code(tab)
    } else {
      if errand != :reload and in_hand[which].take() is some(song) { left.push(song) }
      expect all_stored(tab) == before
    }

    expect left.all(song => is_stored(tab, song))
    expect in_hand.all(song => song.map(text => is_stored(tab, text)) else true)
  }
}

test "an edit and its undoing each outlast a reload" {
  tab = open_tab("/")
  tab.press_in(lane("kick"), "2")
  tab.reload()
  expect piles(tab, "kick") == edited_piles
  tab.press_in(lane("kick"), "5")
  tab.click("Undo")
  tab.reload()
  expect piles(tab, "kick") == edited_piles
}

test "two tabs share one song, and neither can undo the other's work" {
  (first, second) = (open_my_song(), open_tab("/"))
  first.press_in(lane("kick"), "2")
  second.press_in(lane("tom"), "enter")
  expect piles(second, "kick") == edited_piles and knobs(first, "tom") == "8 16 10 10 15"
  expect first.is_disabled("Undo")
}

test "tabs on different songs share the list, and don't disturb each other" {
  (first, second) = (open_my_song(), open_tab("/"))
  choose(second, "Slow storm")
  second.click("Keep")
  set_tempo(first, 91)
  set_tempo(second, 85)
  first.click("Undo")
  expect listed(first) == ["Slow storm 85 bpm", "My song Open 90 bpm"]
  expect listed(second) == ["Slow storm Open 85 bpm", "My song 90 bpm"]

  delete_song(second, "My song")
  expect shown(first) == "My song, Not kept yet 90" and listed(first) == ["Slow storm 85 bpm"]
  expect listed(second) == ["Slow storm Open 85 bpm"]
  set_tempo(first, 92)
  expect listed(first) == ["My song Open 92 bpm", "Slow storm 85 bpm"]
  expect listed(second) == ["My song 92 bpm", "Slow storm Open 85 bpm"]
}

test "a stroke and its Undo go on while another tab renames its song and changes a copy" {
  (first, second) = (open_my_song(), open_tab("/"))
  press_at(first, "kick", 0, carpet_y(2))
  rename_song(second, "My song", "Verse")
  second.click("Keep a copy")
  set_tempo(second, 70)
  first.pointer_up()
  expect piles(open_tab("/"), "kick") == edited_piles and shown(first) == "Verse 90"
  first.click("Undo")
  expect piles(first, "kick") == first_kick_piles
  expect listed(first) == ["Verse 2 70 bpm", "Verse Open 90 bpm"]
}

test "a tab that slept through another's change doesn't erase it" {
  tab = open_my_song()
  set_tempo(tab, 91)
  theirs = (tab.stored(:local, "songs/first") else "").replace("v1-91-", "v1-150-")
  tab.store(:local, "songs/first", theirs, is_heard: false)
  if each(true, false) { tab.click("Undo") } else { tab.press_in(lane("kick"), "2") }
  expect shown(tab) == "My song 150" and tab.stored(:local, "songs/first") == theirs
}

test "a copied link opens the same song for someone else" {
  tab = open_tab("/")
  tab.press_in(lane("kick"), "2")
  tab.click("Copy a link")
  (_, code) = (tab.copied() else "").cut('#')
  friend = open_tab("/#{code else ""}", browser: "friend")
  expect piles(friend, "kick") == edited_piles and friend.texts(css(".cable")) == ["+2", "−2"]
}

test "opening a link doesn't overwrite your own song" {
  tab = open_tab("/")
  tab.press_in(lane("kick"), "2")
  tab.visit(link)
  expect knobs(tab, "kick") == "3" and tab.texts(css(".preview h2")) == ["Repeats every 3 bars"]
  expect piles(open_tab("/"), "kick") == edited_piles
  tab.click("Undo")
  expect piles(tab, "kick") == edited_piles and tab.address() == "/"
}

test "the key for Redo, with nothing to redo, doesn't save a shared song over yours" {
  tab = open_tab("/")
  tab.press_in(lane("kick"), "2")
  tab.visit(link)
  tab.press("ctrl+shift+z")
  expect piles(open_tab("/"), "kick") == edited_piles and tab.address() == link
}

test "Undo goes back through two links to your own song" {
  tab = open_tab("/")
  tab.press_in(lane("kick"), "2")
  tab.visit(link)
  tab.visit(link.replace("--13", "--14"))
  expect knobs(tab, "kick") == "4"
  tab.click("Undo")
  expect knobs(tab, "kick") == "3" and tab.address() == link
  tab.click("Undo")
  expect piles(open_tab("/"), "kick") == edited_piles and piles(tab, "kick") == edited_piles
}

test "a shared song stays open while another tab saves, and Undo goes to that tab's work" {
  (own, visitor) = (open_my_song(), open_tab(link))
  own.press_in(lane("kick"), "2")
  expect knobs(visitor, "kick") == "3"
  visitor.click("Undo")
  expect piles(visitor, "kick") == edited_piles and piles(own, "kick") == edited_piles
}

test "undoing a change to a shared song leaves it on the list, beside your own" {
  tab = open_tab("/")
  tab.press_in(lane("kick"), "2")
  tab.visit(link)
  tab.press_in(lane("kick"), "5")
  tab.click("Undo")
  expect piles(tab, "kick") == "1000000000000000" and tab.address() == "/"
  expect listed(tab) == ["Shared groove Open 90 bpm", "Sock hop 100 bpm"]
  pick_song(tab, "Sock hop")
  expect piles(tab, "kick") == edited_piles
}

test "going between your song and a shared one by Undo and Redo leaves yours saved" {
  tab = open_tab("/")
  tab.press_in(lane("kick"), "2")
  tab.visit(link)
  tab.click("Undo")
  tab.click("Redo")
  expect piles(open_tab("/"), "kick") == edited_piles
  expect knobs(tab, "kick") == "3" and tab.address() == link
}

test "Back from a link shows your own song, and Forward the shared one" {
  tab = open_tab("/")
  tab.press_in(lane("kick"), "2")
  tab.visit(link)
  tab.back()
  expect piles(tab, "kick") == edited_piles
  tab.forward()
  expect knobs(tab, "kick") == "3"
}

test "an edit to a shared song is kept" {
  tab = open_tab(link)
  tab.press_in(lane("kick"), "2")
  tab.reload()
  expect piles(tab, "kick") == "2000000000000000"
}

type Move = change | change_elsewhere | visit | visit_another | undo | redo | back | reload

// Enough of the song on show to tell apart any two in the next test.
fn look(tab: BrowserTab) -> Text { "{knobs(tab, "kick")}, {piles(tab, "tom")}" }

test "in any session, your song has only your own changes, and a reload shows what's on show" {
  set_time_limit(120s)

  // A page is slow to open, so a few long sessions cover more than many short ones would.
  var rng = random.new(each(0..4))
  another_link = link.replace("--13", "--14")
  links = Map.of([(link, "3"), (another_link, "4")], pair => (pair.0, "{pair.1}, {"0".repeat(16)}"))
  (tab, saved) = (open_my_song(), open_tab("/"))
  var own_songs: List<Text> = [look(tab)], visits = 0
  for _ in 0..60 {
    move = Move.all[rng.below(Move.all.size)]
    (saved_before, shown_before) = (look(saved), look(tab))
    match move {
      :change | :change_elsewhere => {
        editor = if move == :change { tab } else { saved }
        editor.press_in(lane("tom"), if piles(editor, "tom")[0] == '8' { "1" } else { "up" })
        if shown(editor) == "My song 90" {
          own_songs.push(look(editor))
        } else {
          expect look(saved) == saved_before
        }
      }
      :visit | :visit_another => {
        address = if move == :visit { link } else { another_link }
        if tab.address() != address { visits += 1 }
        tab.visit(address)
      }
      :undo => tab.press("ctrl+z")
      :redo => tab.press("ctrl+shift+z")
      :back => if visits > 0 {
        visits -= 1
        tab.back()
      }
      :reload => tab.reload()
    }

    expect own_songs.has(look(saved))
    if move is :visit | :visit_another | :back | :reload { expect look(saved) == saved_before }
    if move == :reload { expect look(tab) == shown_before }
    if shown(tab) == "My song 90" { expect look(tab) == look(saved) }
    expect shown(tab).contains("Not kept") == (tab.address() != "/")
    if tab.address() != "/" { expect look(tab) == links[tab.address()] }
  }
}

test "a damaged link or save falls back to the first song" {
  tab = open_blank_tab()
  tab.store(:local, "song", "\"v1-nonsense\"")
  tab.visit("/#v1-90")
  expect piles(tab, "kick") == first_kick_piles
  expect tab.is_visible("That link is damaged, so its groove couldn't be opened.")
}

test "an old save that can't be read is reported, and its text is kept" {
  unreadable = each("\"v2-from-a-later-page\"", "\"v1-90-5--13\"", "not even JSON")
  tab = open_blank_tab()
  tab.store(:local, "song", unreadable)
  tab.visit("/")
  tab.press_in(lane("kick"), "2")
  expect tab.is_visible("A saved song couldn't be read. Its text is still in this browser.")
  tab.reload()
  expect piles(tab, "kick") == edited_piles and tab.stored(:local, "song") == unreadable
}

test "a damaged song costs none of the others, and its text stays" {
  tab = open_my_song()
  for name in ["Slow storm", "Shag disco"] {
    choose(tab, name)
    tab.click("Keep")
  }

  key = tab.stored_keys(:local)
      .first_where(key => (tab.stored(:local, key) else "").contains("Slow storm"))
    else ""
  damaged = (tab.stored(:local, key) else "").replace("-8810", "-881")
  tab.store(:local, key, damaged)
  tab.reload()
  expect tab.is_visible("A saved song couldn't be read. Its text is still in this browser.")
  expect listed(tab) == ["Shag disco Open 120 bpm", "My song 90 bpm"]

  set_tempo(tab, 121)
  pick_song(tab, "My song")
  expect piles(tab, "kick") == first_kick_piles
  set_tempo(tab, 91)
  tab.reload()
  expect listed(tab) == ["Shag disco 121 bpm", "My song Open 91 bpm"] and is_stored(tab, damaged)
}

const refusal = "This browser refused to save that. Its storage may be full, or turned off."

test "editing goes on when storage is full, and the song joins the list once there's room" {
  tab = open_tab("/")
  tab.set_storage_full(true)
  tab.press_in(lane("kick"), "2")
  tab.click("Keep")
  expect piles(tab, "kick") == edited_piles and tab.count(css(".toast"), showing: refusal) == 1
  expect shown(tab) == "Sock hop, Not kept yet 100" and listed(tab).is_empty()
  tab.set_storage_full(false)
  set_tempo(tab, 101)
  expect listed(tab) == ["Sock hop Open 101 bpm"] and piles(open_tab("/"), "kick") == edited_piles
}

test "a listed song is marked while a change to it isn't saved" {
  tab = open_my_song()
  tab.set_storage_full(true)
  set_tempo(tab, 100)
  expect tab.is_visible(refusal) and shown(tab) == "My song, Not saved 100"
  expect listed(tab) == ["My song Open 90 bpm"]
  tab.set_storage_full(false)
  tab.press_in(lane("kick"), "2")
  expect shown(tab) == "My song 100" and listed(tab) == ["My song Open 100 bpm"]
}
