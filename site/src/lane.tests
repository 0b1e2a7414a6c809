import test_tabs { BrowserTab, css, open_tab }
import ./helpers {
  first_kick_piles, gap_y, hang, lane, link_to, listed, lone_kick, mouse_screen, piles, route_of,
  save_and_spend, step_x, told,
}
import ./room { Room, Turn, Wire }

with test_tabs

// In the first song's first bar, the kick gathers 8 and spends it, gathers 14 and spends 11,
// gathers 8 and spends 11, and then has only 10 for the last knob.
test "a lane shows its carpet, its knobs, and which of them fire" {
  tab = open_tab("/")
  expect piles(tab, "kick") == first_kick_piles
  expect tab.texts(css("#lane-kick .knob")) == ["8", "11", "11", "20"]
  expect tab.texts(css("#lane-kick .knob.fires")) == ["8", "11", "11"]
  expect tab.texts(css("#lane-kick .carried")) == ["in 0", "out 10"]
  expect tab.texts(css("#lane-bell .transfer")) == ["+2", "+2", "+2"]
}

test "the swell just touches a knob that takes all of the charge" {
  tab = open_tab("/")
  expect tab.attribute(css("#lane-kick circle[cx='80']"), "cy") == "50"
  swell = tab.attribute(css("#lane-kick .swell"), "d") else ""
  expect swell.starts_with("M0.0,79.0 52.0,79.0 80.0,59.0 80.0,79.0 136.0,71.5")
  expect swell.contains("416.0,44.0 416.0,71.5") and swell.ends_with("1000.0,54.0")
}

test "the highest swell stays in view, and comes back down to the line of the limit" {
  var room = Room {}
  room.lay(:tom, "8888000000000000", [])
  tab = open_tab(link_to(route_of("A1", [room])))
  expect (tab.attribute(css("#lane-tom .swell"), "d") else "").contains("248.0,1.2 248.0,6.0")
  expect tab.attribute(css("#lane-tom .limit path"), "d") == "M52 6 H1000"
  expect tab.texts(css("#lane-tom .limit")) == ["max 24"]
}

test "the widest knob hangs clear below the line of the limit, locked or not" {
  (turn, top) = each((Turn.every_bar, "circle"), (Turn.even_bars, ".shackle"))
  tab = open_tab(link_to(route_of("A1", [lone_kick(turn, gap: 20)])))
  line = tab.bounding_box(css("#lane-kick .limit path"))
  expect tab.bounding_box(css("#lane-kick .knob {top}")).y > line.y + line.height + 2.0
}

test "a draining wire, overflow and grounding each have their own mark, even on one step" {
  var room = Room { wires: [Wire { from: :kick, to: :tom, effect: :drains, amount: 3 }] }
  room.lay(:kick, "0000000000000001", [(15, 1)])
  room.lay(:tom, "8880000000000008", [])
  tab = open_tab(link_to(route_of("A1! A1", [room])))
  marks =
    ["drains", "overflow", "grounding"].map(kind => tab.texts(css("#lane-tom .{kind}")).join(" "))
  expect marks == ["−3", "▲5", "−24"] and tab.count(css(".lane .earth")) == 5
  expect (tab.attribute(css("#lane-tom .swell"), "d") else "").ends_with(
    "974.0,6.0 974.0,79.0 1000.0,79.0"
  )
  tab.point_at(lane("tom"), step_x(15), 60.0)
  expect told(tab)
    == "Tom, step 16: arrives with 24, gathers 8, has 3 drained by wire, spills 5 over the limit, has 24 grounded and keeps 0."
  tab.click("Next bar")
  expect tab.count(css(".lane .earth, .lane .grounding")) == 0
}

fn idle_places(tab: BrowserTab) -> List<Int> {
  [0, 4, 8].filter(step => tab.count(css("#lane-kick .idle circle[cx='{80 + 56 * step}']")) == 1)
}

test "a knob that never fires is marked, and one that only rests isn't" {
  tab = open_tab(link_to(save_and_spend("A1 B1")))
  tab.click("Next bar")
  expect tab.count(css(".fires")) == 1 and idle_places(tab) == [8]
  tab.press_in(lane("kick"), "left")
  tab.click("Go to bar 1")
  tab.click("Grounded")
  tab.click("Next bar")
  expect idle_places(tab) == [0, 4, 8] and tab.count(css(".cross")) == 3
  expect tab.has_text(css(".inspector"), "This knob fires in none of the preview's bars.")
}

test "a knob shows its turn unless that's every bar, and is a padlock outside it" {
  var room = Room {}
  room.lay(:hat, "8888800000000000", [])
  for step, turn in Turn.all { hang(edit room, :hat, step, step + 1, turn) }
  tab = open_tab(link_to(route_of("A1!", [room])))
  for (firing, locked) in [("124", "35"), ("13", "245"), ("12", "345"), ("135", "24")] {
    expect tab.texts(css(".turn")) == ["odd", "even", "1st", "4th"]
    expect tab.texts(css(".knob.fires")).join("") == firing
    expect tab.texts(css(".knob:has(.shackle)")).join("") == locked
    tab.click("Next bar")
  }
}

test "a knob that's locked in this bar takes no charge, and isn't marked as never firing" {
  tab = open_tab(link_to(route_of("A4", [lone_kick(:last_of_four)])))
  tab.click("Go to bar 3")
  tab.focus(lane("kick"))
  expect tab.count(css(".knob.locked")) == 1 and tab.count(css(".fires, .idle")) == 0
  expect told(tab) == "Kick, step 1: arrives with 8, gathers 4, finds the knob locked and keeps 12."
  expect tab.texts(css(".ledger tbody tr"))[0] == "Kick 8 4 0 0 0 12"
}

test "a mouse at rest on a wall outlines the knob that it would hang, and changes nothing" {
  tab = mouse_screen(1280, 720).open("/")
  tab.point_at(lane("kick"), step_x(3), gap_y(12))
  expect tab.texts(css(".outline")) == ["12"]
  expect told(tab) == "Kick, step 4: arrives with 4, gathers 1 and keeps 5."
  tab.hover(css("h1"))
  expect tab.count(css(".outline")) == 0 and told(tab).starts_with("Drag along a floor")
  expect listed(tab) == []
}
