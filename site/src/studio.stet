// The song that's being worked on, and its history. It's saved in the browser after each change.
import router
import storage
import extra/undo
import widgets/toasts
import ./forecast { Forecast }
import ./gesture { Gesture, Point }
import ./groove { Drum, Step, Tile, Wire }
import ./layout { Layout }
import ./presets { Preset }
import ./song { Song }
import ./song_code

// A gesture that's under way.
pub data Stroke { pointer: Int, drum: Drum, gesture: Gesture }

live slot = storage.slot("song", "", on.outside_change: start_over())

pub var song = saved_song()

// The song as it was before the stroke or slide that's under way.
var settled = saved_song()
var history = undo.History<Song>.new(max_steps: 200)
pub var stroke: Stroke? = none

// Whether the song came from a link, and hasn't been saved.
var is_borrowed = false

pub live groove = @song.groove
pub live forecast = Forecast(@groove)
pub live can_undo = @history.can_undo()
pub live can_redo = @history.can_redo()

fn saved_song() -> Song { song_code.decode(@slot.value) else Preset.sock_hop.song() }

fn save() {
  @settled = @song
  @is_borrowed = false
  @slot.set(song_code.encode(@song))

  // Otherwise a reload would bring the link's song back in place of this one.
  if not router.fragment().is_empty() { router.replace("/") }
}

// Takes up what another tab has saved. The history goes, or Undo would erase that tab's work.
fn start_over() {
  @stroke = none
  @history.clear()
  @song = saved_song()
  @settled = @song
  @is_borrowed = false
  if song_code.decode(router.fragment()) is some(shared) { borrow(shared) }
}

// Shows a shared song. The person's own stays saved, until they make a change.
fn borrow(shared: Song) {
  @stroke = none
  if not @is_borrowed { @history.record(@song) }
  @is_borrowed = true
  @song = shared
  @settled = shared
}

task open_link {
  restart on router.fragment()

  if router.fragment().is_empty() { return }
  if song_code.decode(router.fragment()) is some(shared) {
    borrow(shared)
    toasts.show("This groove is shared. A change saves it in place of yours, and Undo goes back.")
  } else {
    toasts.show("That link is damaged, so its groove couldn't be opened.", kind: :error)
  }
}

// Ends any stroke or slide, and makes all that it did one step of the history.
pub fn settle() {
  @stroke = none
  if @song == @settled { return }
  @history.record(@settled)
  save()
}

fn change(make_change: pure fn(edit Song)) {
  settle()
  make_change(edit @song)
  settle()
}

// Makes a part of a change, as a slider does while it moves.
pub fn slide(make_change: pure fn(edit Song)) { make_change(edit @song) }

pub fn load(loaded: Song) { change(song => song = loaded) }

pub fn set_tile(drum: Drum, step: Step, tile: Tile) {
  change(song => song.groove.lanes[Int(drum)][step] = tile)
}

pub fn add_wire(from: Drum, to: Drum) { change(song => song.groove.connect(from, to)) }

pub fn set_wire(index: Int, wire: Wire) { change(song => song.groove.wires[index] = wire) }

pub fn cut_wire(index: Int) {
  change(song => { _ = song.groove.wires.remove(index) })
}

pub fn undo_change() {
  settle()
  if not @can_undo { return }
  @history.undo(edit @song)
  save()
}

pub fn redo_change() {
  settle()
  if not @can_redo { return }
  @history.redo(edit @song)
  save()
}

pub fn press(pointer: Int, drum: Drum, layout: Layout, point: Point) {
  settle()
  gesture = Gesture.at(@groove, drum, layout, point) else return
  @stroke = Stroke { pointer, drum, gesture }
  drag(pointer, layout, point)
}

pub fn drag(pointer: Int, layout: Layout, point: Point) {
  if edit @stroke is some(stroke) and stroke.pointer == pointer {
    var changed = copy @groove
    stroke.gesture.move_to(edit changed, stroke.drum, layout, point)

    // Most moves change nothing, and needn't set off a new forecast.
    if changed != @groove { @song.groove = changed }
  }
}

pub fn release(pointer: Int) {
  if @stroke is some(stroke) and stroke.pointer == pointer {
    stroke.gesture.release(edit @song.groove, stroke.drum)
    settle()
  }
}

// Takes back a stroke that the browser interrupted.
pub fn cancel(pointer: Int) {
  if @stroke is some(stroke) and stroke.pointer == pointer {
    @song = @settled
    @stroke = none
  }
}
