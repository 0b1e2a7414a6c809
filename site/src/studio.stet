// The song that's being worked on, and its history.
import extra/undo
import ./forecast { Forecast }
import ./gesture { Gesture, Point }
import ./groove { Drum }
import ./layout { Layout }
import ./presets { Preset }
import ./song { Song }

// A gesture that's under way. All of it is one step of the history.
data Stroke { pointer: Int, drum: Drum, gesture: Gesture, before: Song }

pub var song = Preset.sock_hop.song()
var history = undo.History<Song>.new(max_steps: 200)
var stroke: Stroke? = none

pub live groove = @song.groove
pub live forecast = Forecast(@groove)
pub live can_undo = @history.can_undo()
pub live can_redo = @history.can_redo()
pub live is_drawing = @stroke is not none

fn finish_change(before: Song) {
  if before == @song { return }
  @history.record(before)
}

pub fn undo_change() {
  end_stroke()
  @history.undo(edit @song)
}

pub fn redo_change() {
  end_stroke()
  @history.redo(edit @song)
}

pub fn press(pointer: Int, drum: Drum, layout: Layout, point: Point) {
  end_stroke()
  gesture = Gesture.at(@groove, drum, layout, point) else return
  @stroke = Stroke { pointer, drum, gesture, before: @song }
  drag(pointer, layout, point)
}

pub fn drag(pointer: Int, layout: Layout, point: Point) {
  if edit @stroke is some(stroke) and stroke.pointer == pointer {
    var changed = copy @groove
    stroke.gesture.move_to(edit changed, stroke.drum, layout, point)

    // Most moves change nothing, and needn't set off a new forecast.
    if changed != @groove { @song.groove = changed }
  }
}

pub fn release(pointer: Int) {
  if @stroke is some(stroke) and stroke.pointer == pointer {
    stroke.gesture.release(edit @song.groove, stroke.drum)
    end_stroke()
  }
}

// Takes back a stroke that the browser interrupted.
pub fn cancel(pointer: Int) {
  if @stroke is some(stroke) and stroke.pointer == pointer {
    @song = stroke.before
    @stroke = none
  }
}

// Keeps what a stroke has done so far, and ignores the rest of it.
fn end_stroke() {
  if @stroke.take() is some(stroke) { finish_change(stroke.before) }
}
