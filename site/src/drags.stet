// The drag that's under way, which is a stroke in a lane or a wire that's pulled from a socket.
// Whether a press may begin one is decided in presses.stet.
import ./gesture { Gesture, Point }
import ./layout { Layout }
import ./room { Drum, Room }
import ./route { RoomLetter }
import ./studio

// A gesture that's under way. One that has stopped does no more, but can still be taken back.
pub data Stroke {
  pointer: Int,
  is_finger: Bool,
  letter: RoomLetter,
  drum: Drum,
  gesture: Gesture,
  has_stopped: Bool = false,
}

// A wire that's being pulled out of a socket.
pub data Pull { is_finger: Bool, letter: RoomLetter, from: Drum, end: Point }

pub var stroke: Stroke? = none
pub var pull: Pull? = none

// The room in which the drag began.
pub live letter: RoomLetter? = if @stroke is some(stroke) { stroke.letter } else { @pull?.letter }

pub fn begin_stroke(event: PointerEvent, letter: RoomLetter, drum: Drum, layout: Layout) {
  studio.settle()
  if not studio.route.has(letter) { return }
  point = Point.of(event, layout.width())
  gesture = Gesture.at(studio.route.room(letter), drum, layout, point) else return
  @stroke = Stroke { pointer: event.id, is_finger: event.touch, letter, drum, gesture }
  move_stroke(event, layout)
}

pub fn move_stroke(event: PointerEvent, layout: Layout) {
  if edit @stroke is some(stroke) and stroke.pointer == event.id and not stroke.has_stopped {
    var changed = copy studio.route.room(stroke.letter)
    stroke.gesture.move_to(edit changed, stroke.drum, layout, Point.of(event, layout.width()))
    draft_room(stroke.letter, changed)
  }
}

// Saves what the stroke did.
pub fn finish_stroke(event: PointerEvent) {
  if @stroke is some(stroke) and stroke.pointer == event.id {
    var changed = copy studio.route.room(stroke.letter)
    if not stroke.has_stopped { stroke.gesture.release(edit changed, stroke.drum) }
    draft_room(stroke.letter, changed)
    studio.settle()
  }
}

pub fn stop_stroke() {
  if edit @stroke is some(stroke) { stroke.has_stopped = true }
}

// Takes back a stroke that the browser interrupted.
pub fn cancel_stroke(event: PointerEvent) {
  if @stroke?.pointer == event.id { studio.show_settled() }
}

// Most moves change nothing, and needn't set off a new forecast.
fn draft_room(letter: RoomLetter, changed: Room) {
  if changed != studio.route.room(letter) {
    studio.draft(song => song.route.set_room(letter, changed))
  }
}

pub fn set_pull(moved: Pull?) { @pull = moved }

// The studio calls these two as it saves or drops the draft, so that no drag goes on in a song that
// has changed under it.
pub fn forget_stroke() { @stroke = none }

pub fn forget_all() {
  @stroke = none
  @pull = none
}
