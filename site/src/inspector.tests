import test_tabs { css, open_tab }
import ./helpers {
  carpet_y, choose, click_at, copy_code, gap_y, knobs, listed, pick_stop, press_at, turns, lane,
  link_to, lone_kick, piles, route_of, step_x, told,
}
import ./room { Room, Turn }

with test_tabs

test "pointing at a step tells what happens there" {
  tab = open_tab("/")
  tab.point_at(lane("bell"), step_x(6), 60.0)
  expect told(tab)
    == "Bell, step 7: arrives with 9, gathers 0, is 5 short of the knob, gets 2 by wire and keeps 11."
  tab.point_at(lane("hat"), step_x(11), 60.0)
  expect told(tab) == "Hat, step 12: arrives with 3, gathers 2, has 2 drained by wire and keeps 3."
}

test "the buttons change the step that was last touched" {
  tab = open_tab("/")
  click_at(tab, "snare", 1, carpet_y(7))
  tab.click("Pile up")
  expect tab.is_disabled("Pile up") and tab.is_disabled("Gap down")
  tab.click("Gap up")
  expect told(tab) == "Snare, step 2: arrives with 1, gathers 8, sparks 1 and keeps 8."
  tab.click("Gap down")
  expect tab.texts(css(".stepper strong")) == ["8", "no knob"]
}

test "a lane can be edited with the keys alone" {
  tab = open_tab("/")
  tab.focus(lane("tom"))
  for key in ["left", "down", "5", "right", "up", "enter", "shift+down", "right", "9", "x"] {
    tab.press(key)
  }

  expect piles(tab, "tom") == "5181223344554321" and knobs(tab, "tom") == "7 16 10 10 15"
  tab.press("left")
  tab.press("enter")
  expect knobs(tab, "tom") == "16 10 10 15"
}

test "the story says that a knob is locked, and how far short it is only in its turn" {
  tab = open_tab(link_to(route_of("A4", [lone_kick(:even_bars, pile: 1, gap: 6)])))
  tab.focus(lane("kick"))
  for story in [
    "arrives with 0, gathers 1, finds the knob locked and keeps 1.",
    "arrives with 1, gathers 1, is 4 short of the knob and keeps 2.",
    "arrives with 2, gathers 1, finds the knob locked and keeps 3.",
    "arrives with 3, gathers 1, is 2 short of the knob and keeps 4.",
    "arrives with 4, gathers 1, finds the knob locked and keeps 5.",
    "arrives with 5, gathers 1, sparks 6 and keeps 0.",
  ] {
    expect told(tab) == "Kick, step 1: {story}" and tab.count(css(".idle")) == 0
    tab.press("]")
  }

  tab.click("Grounded")
  expect tab.count(css(".knob.locked.idle .cross")) == 1 and tab.count(css(".bar")) == 4
  expect told(tab).ends_with("locked and keeps 1. This knob fires in none of the preview's bars.")
  expect tab.count(css(".bar .hits[d='']")) == 4 * 5
}

test "each turn is set by a button or a letter, as one change that's saved" {
  (button, letter, tag) = each(
    ("Every bar", "a", ""),
    ("Odd", "o", "odd"),
    ("Even", "e", "even"),
    ("1st of 4", "f", "1st"),
    ("4th of 4", "shift+l", "4th"),
  )
  (was, old_tag) = if tag == "odd" { (Turn.even_bars, "even") } else { (Turn.odd_bars, "odd") }
  tab = open_tab(link_to(route_of("A4", [lone_kick(was)])))
  tab.focus(lane("kick"))
  if each(true, false) { tab.click(button) } else { tab.press(letter) }
  expect turns(tab) == tag and tab.texts(css(".turns [aria-pressed=true]")) == [button]
  expect knobs(tab, "kick") == "4" and turns(open_tab("/")) == tag
  tab.click("Undo")
  expect turns(tab) == old_tag
}

test "a step with no knob has no turn, and picking the one that a knob has changes nothing" {
  tab = open_tab("/")
  tab.focus(lane("kick"))
  tab.click("Every bar")
  for key in ["right", "o"] { tab.press_in(lane("kick"), key) }
  expect tab.count(css(".turns button:disabled")) == 5 and turns(tab) == ""
  expect tab.is_disabled("Undo") and listed(tab) == []
}

test "a turn outlasts a drag, goes with its knob, and is copied to a new room" {
  tab = open_tab(link_to(route_of("A4", [lone_kick(:every_bar)])))
  tab.focus(lane("kick"))
  tab.click("Odd")
  press_at(tab, "kick", 0, gap_y(4))
  tab.point_at(lane("kick"), step_x(0), gap_y(9))
  tab.pointer_up()
  expect knobs(tab, "kick") == "9" and turns(tab) == "odd"

  for _ in 0..2 { click_at(tab, "kick", 0, gap_y(9)) }
  expect knobs(tab, "kick") == "9" and turns(tab) == ""
  for _ in 0..2 { tab.click("Undo") }
  expect knobs(tab, "kick") == "9" and turns(tab) == "odd"

  tab.click("New room")
  expect turns(tab) == "odd"
  tab.press_in("Even", "enter")
  expect turns(tab) == "even"
  pick_stop(tab, 1)
  expect turns(tab) == "odd"
}

test "the keys keep a knob's turn while it hangs, and no longer" {
  tab = open_tab(link_to(route_of("A4", [lone_kick(:odd_bars)])))
  for key in ["shift+up", "up", "2"] { tab.press_in(lane("kick"), key) }
  expect knobs(tab, "kick") == "5" and turns(tab) == "odd"
  for _ in 0..2 { tab.press("enter") }
  expect knobs(tab, "kick") == "8" and turns(tab) == ""
}

test "a fill in Big drop is the same after a reload and through a link, unless that's cut short" {
  tab = open_tab("/")
  choose(tab, "Big drop")
  pick_stop(tab, 3)
  for key in List.filled(12, "right") + ["enter", "l"] { tab.press_in(lane("hat"), key) }
  code = copy_code(tab)
  tab.reload()
  for page in [tab, open_tab("/#{code}", browser: "friend")] {
    page.click("Go to bar 16")
    expect page.texts(css("#lane-hat .fires")).join(" ") == "4 6 3 10 3 10 3 8 10 3"
    expect turns(page) == "4th" and copy_code(page) == code
    expect page.texts(css(".ledger td:nth-child(6)")) == ["0", "0", "4", "0", "0"]
  }

  stranger = open_tab("/#{code.first_bytes(code.size - 1)}", browser: "stranger")
  expect stranger.is_visible("That link is damaged, so its groove couldn't be opened.")
}

test "the arrows go round the room's knobs, and change nothing" {
  var room = lone_kick(:every_bar)
  room.lay(:tom, "0000000000000000", [(2, 5), (15, 9)])
  (arrow, spots) = each(
    ("Next knob", ["Kick, step 1:", "Tom, step 3:", "Tom, step 16:", "Kick, step 1:"]),
    ("Previous knob", ["Tom, step 16:", "Tom, step 3:", "Kick, step 1:", "Tom, step 16:"]),
  )
  tab = open_tab(link_to(route_of("A1 B1", [room, Room {}])))
  for spot in spots {
    tab.click(arrow)
    expect told(tab).starts_with(spot)
  }

  pick_stop(tab, 2)
  tab.click(arrow)
  expect told(tab).starts_with(spots[3]) and listed(tab) == []
}

test "a click on a knob's tag picks it, and leaves its gap and the carpet alone" {
  gap = each(1, 12)
  tab = open_tab(link_to(route_of("A1", [lone_kick(:odd_bars, gap: gap)])))
  click_at(tab, "kick", 0, gap_y(gap) + 16.0)
  expect knobs(tab, "kick") == "{gap}" and tab.is_visible("Not kept yet")
  tab.click("Even")
  expect turns(tab) == "even"
}
