// The outlines that a lane is drawn with, as SVG paths.
import ./bar { Walk }
import ./layout { Layout, charge_y, floor_y, hand_y, pile_y }
import ./room { Pile }

// A number from -1 to 1 that looks random, but doesn't change when the picture is redrawn.
fn wobble(seed: Int) -> F64 { (F64(seed * seed % 1009) * 12.9898).sin() }

fn point(x: F64, y: F64) -> Text { "{x.to_fixed(1)},{y.to_fixed(1)}" }

// One layer of a step's strands. Each layer stands a little lower, between those of the last.
pub fn strands(layout: Layout, step: Int, pile: Pile, layer: Int) -> Text {
  count = (layout.step_width / 5.0).to_int_clamped(1, 20)
  height = (floor_y - pile_y(pile)) * (1.0 - 0.22 * F64(layer))
  var path = ""
  for strand in 0..count {
    seed = step * 61 + strand * 3 + layer
    x = layout.left(step) + (F64(strand) + 0.2 + 0.3 * F64(layer)) * layout.step_width / F64(count)
    tip_y = floor_y - height * (0.92 + 0.08 * wobble(seed))
    lean = wobble(seed + 500) * (1.0 + height * 0.16)
    path.add("M{point(x, floor_y)}Q{point(x - lean / 2.0, floor_y - height / 2.0)} ")
    path.add(point(x + lean, tip_y))
  }

  path
}

// The charge that a drummer holds along the bar. It climbs with the carpet, and drops at a spark.
pub fn swell(layout: Layout, walk: Walk) -> Text {
  carried_y = charge_y(walk.total.carried_in)
  var path = "M{point(0.0, carried_y)} {point(layout.left(0), carried_y)}"
  for step, account in walk.steps {
    x = layout.center(step)
    in_hand = account.carried_in + account.gathered
    path.add(
      " {point(x, charge_y(in_hand))} {point(x, charge_y(account.stored + account.grounded))}"
    )
  }

  // Grounding is drawn on the landing, so that it isn't taken for a spark.
  if walk.total.grounded > 0 {
    x = layout.width() - layout.landing / 2.0
    path.add(" {point(x, charge_y(walk.total.grounded))} {point(x, hand_y)}")
  }

  path + " {point(layout.width(), charge_y(walk.total.stored))}"
}

// A spark that leaps from a fingertip up across the gap.
pub fn bolt(x: F64, gap: Int, seed: Int) -> Text {
  bends = 2 + gap / 3
  var path = "M{point(x, hand_y)}"
  for bend in 1..bends {
    side = if bend % 2 == 0 { 1.0 } else { -1.0 }
    y = hand_y + (charge_y(gap) - hand_y) * F64(bend) / F64(bends)
    path.add(" {point(x + side * (3.5 + 2.0 * wobble(seed + bend)), y)}")
  }

  path + " {point(x, charge_y(gap))}"
}
