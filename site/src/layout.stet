// Where things are in a lane's picture. Charge and gaps share one scale, so a doorknob fires just
// where the swell of charge rises to meet it.
import ./charge { capacity }
import ./room { Gap, Pile, Step, max_gap, max_pile, steps_per_bar }

pub const lane_height = 126.0
pub const floor_y = 113.0
pub const knob_radius = 9.0

// The tag that shows a knob's turn reaches this far below the knob.
pub const tag_depth = 12.0
pub const tag_width = 24.0

// A drummer's fingertip, which is where a charge or a gap of 0 would be.
pub const hand_y = 79.0

const charge_scale = 2.5

// A knob stands on its gap, so from the widest gap to the limit the swell is drawn steeper, which
// puts the limit's line clear of every knob. Above that it's flatter, to leave room for the most
// that a drummer can have in hand, which is the limit and a step of the thickest pile.
const steep_charge_scale = 5.75
const flat_charge_scale = 0.6

const pile_scale = 4.0

pub fn charge_y(charge: Int) -> F64 {
  (low, held) = (min(charge, max_gap), min(charge, capacity))
  hand_y
    - F64(low) * charge_scale
    - F64(held - low) * steep_charge_scale
    - F64(charge - held) * flat_charge_scale
}

// The middle of a doorknob. The gap is measured to its underside.
pub fn knob_y(gap: Int) -> F64 { charge_y(gap) - knob_radius }

pub fn pile_y(pile: Int) -> F64 { floor_y - F64(pile) * pile_scale }

pub fn gap_at(y: F64) -> Gap {
  ((knob_y(0) - y) / charge_scale).round().to_int_clamped(1, max_gap)
}

pub fn pile_at(y: F64) -> Pile {
  ((floor_y - y) / pile_scale).round().to_int_clamped(0, max_pile)
}

// The steps have a landing at each end, where the charge that's carried over is shown.
pub data Layout { step_width: F64, landing: F64 }

pub const wide = Layout { step_width: 56.0, landing: 52.0 }
pub const narrow = Layout { step_width: 25.0, landing: 34.0 }

pub fn Layout.width(self) -> F64 { @left(steps_per_bar) + @landing }

pub fn Layout.left(self, step: Int) -> F64 { @landing + F64(step) * @step_width }

pub fn Layout.center(self, step: Int) -> F64 { @left(step) + @step_width / 2.0 }

// The nearest step.
pub fn Layout.step_at(self, x: F64) -> Step {
  ((x - @landing) / @step_width).floor().to_int_clamped(0, steps_per_bar - 1)
}
