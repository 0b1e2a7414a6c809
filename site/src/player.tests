import random
import test_tabs { css, open_tab, wait }
import ./helpers {
  Ear, carpet_y, click_at, gap_y, knobs, lane, link_to, lone_kick, piles, place, press_at, route_of,
  save_and_spend, step_x,
}

with test_tabs, Speaker = Ear {}

fn page_seconds() -> F64 { F64(Clock.monotonic_micros()) / 1_000_000.0 }

// The hits that have been sent and not taken back, in the order that they sound.
fn standing_hits() -> List<Hit> {
  var hits = Speaker.play.calls.map(call => Hit {
    drum: call.args.drum,
    gap: call.args.gap,
    at: call.args.at,
  })

  for call in Speaker.cancel.calls {
    index = hits.find_where(hit => hit.drum == call.args.drum and hit.at == call.args.at)
    hits.remove(index else panic("a hit was canceled that hadn't been sent"))
  }

  hits.sorted_by(hit => hit.at)
}

// The gap of each hit that has sounded on this drum, and its time in milliseconds after the very
// first hit.
fn heard(drum: Drum) -> List<(Int, Int)> {
  (hits, now) = (standing_hits(), page_seconds())
  hits
    .filter(hit => hit.drum == drum and hit.at <= now)
    .map(
      hit => (Int(hit.gap), ((hit.at - hits[0].at) * 1000.0).round().to_int_clamped(0, 1_000_000))
    )
}

// At 100 beats a minute a step is 150 ms, and the swing makes every second one 24 ms late.
test "the knobs that are paid for are heard on time, and the carry pays for one more in bar 2" {
  tab = open_tab("/")
  tab.click("Play")
  wait(4_760ms)
  expect heard(:kick)
    == [(8, 0), (11, 900), (11, 1500), (8, 2400), (11, 3300), (11, 3900), (20, 4674)]
  expect tab.texts(css("#lane-kick .carried")) == ["in 10", "out 0"]

  tab.click("Stop")
  wait(5s)
  expect heard(:kick).size == 7
}

test "a muted lane is silent, but its wire still charges the bell" {
  tab = open_tab("/")
  tab.click("Mute Kick")
  tab.click("Play")
  wait(2_250ms)
  expect heard(:kick) == []
  expect heard(:bell) == [(11, 474), (14, 1674), (8, 2100)]
}

test "the sliders set the pace, and each is one step to undo" {
  tab = open_tab("/")
  tab.type("Tempo", "150")
  tab.type("Swing", "50")
  tab.click("Play")
  wait(1_500ms)
  expect heard(:bell) == [(11, 350), (14, 1150), (8, 1400)]
  tab.click("Undo")
  expect tab.texts(css(".transport b")) == ["150 bpm", "16%"]
}

test "a knob that's placed while it plays is heard in the same bar" {
  tab = open_tab("/")
  tab.set_frame_rate(5)
  tab.click("Play")
  wait(500ms)
  click_at(tab, "kick", 14, gap_y(6))
  wait(1_700ms)
  expect heard(:kick) == [(8, 0), (11, 900), (11, 1500), (6, 2100)]
}

test "a hidden tab keeps time" {
  tab = open_tab("/")
  tab.click("Play")
  tab.hide()
  wait(3s)
  expect heard(:kick) == [(8, 0), (11, 900), (11, 1500), (8, 2400)]
}

test "without sound, the drummers still walk, and the page says why it's quiet" {
  tab = open_tab("/")
  Speaker.wake.answer_next(:unavailable)
  tab.click("Play")
  wait(3s)
  expect tab.is_visible("This browser won't play sound, so the drummers are miming.")
  expect tab.texts(css(".counter b")) == ["Bar 2"]
}

test "stopping and starting at once plays from the top of the bar, and only once" {
  tab = open_tab("/")
  tab.click("Play")
  wait(1s)
  tab.click("Stop")
  tab.click("Play")
  wait(2s)
  expect heard(:kick).map(hit => hit.0) == [8, 11, 8, 11, 11]
}

test "hits are sent over a second early, so that a pause in the page isn't heard" {
  tab = open_tab("/")
  tab.click("Play")
  for _ in 0..30 {
    wait(100ms)
    expect Speaker.play.calls.any(call => call.args.at > page_seconds() + 1.0)
  }
}

test "an edit takes back the hits that it changes, and no others" {
  tab = open_tab("/")
  tab.click("Play")
  tab.focus(lane("snare"))
  for key in ["right", "right", "right", "right", "enter"] { tab.press(key) }
  wait(2s)

  // With its first knob gone, the snare can afford the second.
  expect heard(:snare) == [(5, 1074), (19, 1800)]
  expect heard(:kick) == [(8, 0), (11, 900), (11, 1500)]
  expect Speaker.cancel.calls.map(call => call.args.drum) == [:snare]
}

test "a lane that's muted while it plays misses just the hits until it's unmuted" {
  tab = open_tab("/")
  tab.click("Play")
  wait(700ms)
  tab.click("Mute Kick")
  wait(600ms)
  tab.click("Mute Kick")
  wait(1_200ms)
  expect heard(:kick) == [(8, 0), (11, 1500), (8, 2400)]
}

// The first four steps take 600 ms, and each pair after them takes 200.
test "a new tempo takes over within two steps, with none skipped or played twice" {
  tab = open_tab("/")
  tab.click("Play")
  wait(500ms)
  tab.type("Tempo", "150")
  wait(1_500ms)
  expect heard(:kick) == [(8, 0), (11, 800), (11, 1200), (8, 1800)]
}

test "a bar that's chosen while it plays comes in on the beat, in place of what was sent" {
  tab = open_tab("/")
  tab.click("Play")
  wait(500ms)
  tab.click("Go to bar 2")
  wait(2_500ms)
  expect heard(:kick) == [(8, 0), (8, 600), (11, 1500), (11, 2100), (20, 2874)]
}

// The kick's second hit is due 975 ms after Play.
test "Stop takes back a hit that a jump to another bar had left to sound" {
  tab = open_tab("/")
  tab.click("Play")
  wait(880ms)
  tab.click("Next bar")
  tab.click("Stop")
  wait(1s)
  expect heard(:kick) == [(8, 0)]
}

// A step lasts at least 70 ms at these tempos.
test "in any session, nothing is left to sound after Stop, and no drum's hit is doubled" {
  set_time_limit(120s)
  var rng = random.new(each(0..4))
  tab = open_tab("/")
  tab.set_frame_rate(5)
  controls = ["Next bar", "Previous bar", "Mute Hat", "Add a wire", "Cut wire 1"]
  for _ in 0..8 {
    tab.click("Play")
    for _ in 0..rng.between(1, 4) {
      wait(Duration.from_ms(rng.below(400)))
      control = controls[rng.below(controls.size)]
      if tab.is_visible(control) and tab.is_enabled(control) { tab.click(control) }
      if rng.below(4) == 0 { tab.type("Tempo", "{rng.between(60, 180)}") }
    }

    tab.click("Stop")
    expect standing_hits().filter(hit => hit.at > page_seconds()) == []
  }

  for drum in Drum.all {
    times = standing_hits().filter(hit => hit.drum == drum).map(hit => hit.at)
    for later in 1..times.size { expect times[later] - times[later - 1] > 0.069 }
  }

  expect heard(:hat).size > 0
}

// A bar is two seconds here. The first hit is in bar 2.
test "the rooms are heard in turn, with the charge that's carried through each door" {
  tab = open_tab(link_to(save_and_spend("A1 B1")))
  tab.set_frame_rate(5)
  tab.click("Play")
  wait(23s)
  expect heard(:kick).map(hit => hit.1)
    == [0, 4_000, 4_500, 8_000, 12_000, 12_500, 16_000, 16_500, 20_000]
  expect place(tab) == "AB, Bar 2" and knobs(tab, "kick") == "10 10 10"
}

// The bell marks the start of bar 1.
test "a stroke keeps the lanes in its room, while the music goes on to the next" {
  var route = save_and_spend("A1 B1"), first_room = copy route.room(:a)
  first_room.lay(:bell, "1000000000000000", [(0, 1)])
  route.set_room(:a, first_room)
  tab = open_tab(link_to(route))
  tab.set_frame_rate(5)
  tab.click("Play")
  press_at(tab, "hat", 0, carpet_y(3))
  wait(2_500ms)
  tab.point_at(lane("hat"), step_x(3), carpet_y(3))
  expect place(tab) == "AB, Bar 2" and tab.texts(css(".ruler .room")) == ["Room A"]
  expect piles(tab, "hat") == "3333000000000000" and knobs(tab, "kick") == ""
  expect heard(:kick) == [(10, 2_000)] and heard(:bell) == [(1, 0)]

  tab.pointer_up()
  expect piles(tab, "hat") == "0000000000000000" and knobs(tab, "kick") == "10 10 10"
  wait(2s)
  expect place(tab) == "AB, Bar 3" and piles(tab, "hat") == "3333000000000000"
  tab.click("Undo")
  expect piles(tab, "hat") == "0000000000000000" and place(tab) == "AB, Bar 3"
}

// The first hit is in bar 4, and the loop goes back from bar 11 to bar 8.
test "a knob is heard only in its turn, before the repeat and after it" {
  tab = open_tab(link_to(route_of("A1", [lone_kick(:last_of_four)])))
  tab.set_frame_rate(2)
  tab.click("Play")
  wait(33s)
  expect heard(:kick) == [(4, 0), (4, 8_000), (4, 16_000), (4, 24_000)]
  expect place(tab) == "A, Bar 9" and tab.count(css(".knob.locked")) == 1
}

// The song repeats every bar, so it's still in bar 1 when the turn is set.
test "a turn that's set while it plays takes back the hit that was sent for the next bar" {
  tab = open_tab(link_to(route_of("A1", [lone_kick(:every_bar)])))
  tab.set_frame_rate(5)
  tab.click("Play")
  wait(3_500ms)
  tab.press_in(lane("kick"), "o")
  wait(7s)
  expect heard(:kick).map(hit => hit.1) == [0, 2_000, 6_000, 10_000]
  expect Speaker.cancel.calls.size == 1
}
