import test_tabs { css, open_tab, wait }
import ./helpers { Ear, click_at, gap_y }

with test_tabs, Speaker = Ear {}

// The gap of each hit on this drum, and its time in milliseconds after the very first hit.
fn heard(drum: Drum) -> List<(Int, Int)> {
  hits = Speaker.play.calls.map(call => call.args)
  hits
    .filter(hit => hit.drum == drum)
    .map(
      hit => (Int(hit.gap), ((hit.at - hits[0].at) * 1000.0).round().to_int_clamped(0, 1_000_000))
    )
}

// At 100 beats a minute a step is 150 ms, and the swing makes every second one 24 ms late.
test "the knobs that are paid for are heard on time, and the carry pays for one more in bar 2" {
  tab = open_tab("/")
  tab.click("Play")
  wait(4_680ms)
  expect heard(:kick)
    == [(8, 0), (11, 900), (11, 1500), (8, 2400), (11, 3300), (11, 3900), (20, 4674)]
  expect tab.texts(css("#lane-kick .carried")) == ["in 10", "out 0"]

  tab.click("Stop")
  wait(5s)
  expect heard(:kick).size == 7
}

test "a muted lane is silent, but its wire still charges the bell" {
  tab = open_tab("/")
  tab.click("Mute Kick")
  tab.click("Play")
  wait(2_250ms)
  expect heard(:kick) == []
  expect heard(:bell) == [(11, 474), (14, 1674), (8, 2100)]
}

test "the sliders set the pace, and each is one step to undo" {
  tab = open_tab("/")
  tab.type("Tempo", "150")
  tab.type("Swing", "50")
  tab.click("Play")
  wait(1_450ms)
  expect heard(:bell) == [(11, 350), (14, 1150), (8, 1400)]
  tab.click("Undo")
  expect tab.texts(css(".transport b")) == ["150 bpm", "16%"]
}

test "a knob that's placed while it plays is heard in the same bar" {
  tab = open_tab("/")
  tab.set_frame_rate(5)
  tab.click("Play")
  wait(500ms)
  click_at(tab, "kick", 14, gap_y(6))
  wait(1_700ms)
  expect heard(:kick) == [(8, 0), (11, 900), (11, 1500), (6, 2100)]
}

test "a hidden tab keeps time" {
  tab = open_tab("/")
  tab.click("Play")
  tab.hide()
  wait(3s)
  expect heard(:kick) == [(8, 0), (11, 900), (11, 1500), (8, 2400)]
}

test "without sound, the drummers still walk, and the page says why it's quiet" {
  tab = open_tab("/")
  Speaker.wake.answer_next(:unavailable)
  tab.click("Play")
  wait(3s)
  expect tab.is_visible("This browser won't play sound, so the drummers are miming.")
  expect tab.texts(css(".counter b")) == ["Bar 2"]
}

test "stopping and starting at once plays from the top of the bar, and only once" {
  tab = open_tab("/")
  tab.click("Play")
  wait(1s)
  tab.click("Stop")
  tab.click("Play")
  wait(2s)
  expect heard(:kick).map(hit => hit.0) == [8, 11, 8, 11, 11]
}
