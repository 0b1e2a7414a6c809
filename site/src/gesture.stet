// What a press and a drag in a lane do to a room. A press near the floor paints carpet, and one
// on the wall places or picks up a doorknob.
import ./layout {
  Layout, charge_y, gap_at, hand_y, knob_radius, knob_y, pile_at, tag_depth, tag_width,
}
import ./room { Drum, Pile, Room, Step, Turn, lane_count, max_pile, steps_per_bar }

// How far the pointer may slip, in any direction, before a click on a knob or a tag is a drag.
const slip = 2.5

// A place in a picture.
pub data Point { x: F64, y: F64 }

// Where the pointer is in a picture of this width, at whatever size that's drawn.
pub fn Point.of(event: PointerEvent, width: F64) -> Point {
  Point { x: event.x * width / event.width, y: event.y * width / event.width }
}

pub type Gesture =
  | painting(step: Step, pile: Pile)
  // The pointer is down on a doorknob, and hasn't moved yet.
  | pressing(step: Step, start: Point, offset: F64)
  // The same, on its tag.
  | picking(step: Step, start: Point, offset: F64)
  // The doorknob's middle stays `offset` below the pointer, so that it doesn't jump when grabbed.
  | dragging(step: Step, offset: F64)

// The gesture that a press here would begin. There's none on a landing.
pub fn Gesture.at(room: Room, drum: Drum, layout: Layout, point: Point) -> Gesture? {
  step = layout.step_at(point.x)
  if not (layout.left(step) <= point.x <= layout.left(step + 1)) { return none }

  // A knob's tag is a handle, so a click on it only picks the step.
  if room.tile(drum, step).knob is some(knob)
      and knob.turn != :every_bar
      and 0.0 < point.y - charge_y(knob.gap) <= tag_depth
      and (point.x - layout.center(step)).abs() <= tag_width / 2.0 {
    return :picking(step, point, knob_y(knob.gap) - point.y)
  }

  if point.y > hand_y { return :painting(step, pile_at(point.y)) }

  if room.tile(drum, step).knob?.gap is some(gap) {
    offset = knob_y(gap) - point.y
    distance = offset.hypot(layout.center(step) - point.x)
    if distance <= knob_radius + slip { return :pressing(step, point, offset) }
  }

  :dragging(step, 0.0)
}

pub fn Gesture.step(self) -> Step {
  match self {
    :painting(step, _) | :pressing(step, _, _) | :picking(step, _, _) | :dragging(step, _) => step
  }
}

pub fn Gesture.move_to(edit self, edit room: Room, drum: Drum, layout: Layout, point: Point) {
  // A drag never turns back into a click, and a press stays one only while the pointer is near.
  claim if self is :pressing(_, start, _) | :picking(_, start, _) {
    identical(self, old self) and is_near(start, point)
  }

  // Until then, moving it changes nothing.
  claim if old self is :pressing(_, start, _) | :picking(_, start, _) and is_near(start, point) {
    identical(self, old self) and room == old room
  }

  // A stroke goes on painting, or else keeps hold of the knob that it began on.
  claim (self is :painting(_, _)) == (old self is :painting(_, _))
  claim self is :painting(_, _) or @step() == (old self).step()

  // Painting changes only its own lane's carpet, and dragging only its own knob's gap. That
  // knob is never taken away, and keeps its turn, or is for every bar if it's new.
  claim room.wires == old room.wires
  claim every lane in 0..lane_count {
    every step in 0..steps_per_bar {
      (was, now) = ((old room).lanes[lane][step], room.lanes[lane][step])
      now == was
        or (lane == Int(drum)
          and if old self is :painting(_, _) {
            now.knob == was.knob
          } else {
            step == (old self).step()
              and now.pile == was.pile
              and now.knob?.turn == (was.knob?.turn else Turn.every_bar)
          })
    }
  }

  if self is :pressing(step, start, offset) | :picking(step, start, offset)
      and ((point.x - start.x).abs() > slip or (point.y - start.y).abs() > slip) {
    self = :dragging(step, offset)
  }

  match self {
    :painting(last_step, last_pile) => {
      (step, pile) = (layout.step_at(point.x), pile_at(point.y))
      paint_slope(edit room, drum, (last_step, last_pile), (step, pile))
      self = :painting(step, pile)
    }
    :pressing(_, _, _) | :picking(_, _, _) => {}
    :dragging(step, offset) => room.set_gap(drum, step, gap_at(point.y + offset))
  }
}

// A click on a doorknob takes it away. Letting go changes nothing else.
pub fn Gesture.release(self, edit room: Room, drum: Drum) {
  claim room.wires == old room.wires
  claim every lane in 0..lane_count {
    every step in 0..steps_per_bar {
      (was, now) = ((old room).lanes[lane][step], room.lanes[lane][step])
      is_clicked = self is :pressing(_, _, _) and lane == Int(drum) and step == @step()
      now.pile == was.pile and now.knob == if is_clicked { none } else { was.knob }
    }
  }

  if self is :pressing(step, _, _) { room.set_gap(drum, step, none) }
}

spec fn is_near(start: Point, point: Point) -> Bool {
  not ((point.x - start.x).abs() > 2.5 or (point.y - start.y).abs() > 2.5)
}

// What's left by a press, one move and a release. A lane takes the press itself as a move too.
spec fn after_click(room: Room, drum: Drum, layout: Layout, start: Point, end: Point) -> Room {
  var gesture = Gesture.at(room, drum, layout, start) else return room
  var changed = room
  gesture.move_to(edit changed, drum, layout, start)
  gesture.move_to(edit changed, drum, layout, end)
  gesture.release(edit changed, drum)
  changed
}

// Picking a knob by its tag changes nothing, if it slips no further than a click on the knob may.
pub proof fn picks_by_tag(room: Room, drum: Drum, layout: Layout, start: Point, end: Point) {
  require room.tile(drum, layout.step_at(start.x)).knob is some(knob)
    and knob.turn != :every_bar
    and 0.0 < start.y - charge_y(knob.gap) <= 12.0
    and (start.x - layout.center(layout.step_at(start.x))).abs() <= 12.0
  require is_near(start, end)
  claim after_click(room, drum, layout, start, end) == room

  prove is_near(start, start)
}

// A quick stroke skips steps, so those between its ends are filled in along a straight line.
fn paint_slope(edit room: Room, drum: Drum, from: (Step, Pile), to: (Step, Pile)) {
  for step in min(from.0, to.0) + 1..max(from.0, to.0) {
    rise = F64((to.1 - from.1) * (step - from.0)) / F64(to.0 - from.0)
    room.set_pile(drum, step, (F64(from.1) + rise).round().to_int_clamped(0, max_pile))
  }

  room.set_pile(drum, to.0, to.1)
}
