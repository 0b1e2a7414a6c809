// The song that's being worked on, and its history. It's saved in the browser after each change.
import json
import router
import storage
import extra/undo
import widgets/toasts
import ./forecast { Forecast }
import ./gesture { Gesture, Point }
import ./groove { Drum, Step, Tile, Wire }
import ./layout { Layout }
import ./presets { Preset }
import ./song { Song }
import ./song_code

// A gesture that's under way. One that has stopped does no more, but can still be taken back.
pub data Stroke {
  pointer: Int,
  is_finger: Bool,
  drum: Drum,
  gesture: Gesture,
  has_stopped: Bool = false,
}

// A step of the history. Only the person's own song is ever saved. A shared one lies over it, and
// is kept in the page's address.
data Version { own: Song, shared: Song? = none }

fn Version.shown(self) -> Song { @shared else @own }

live slot = storage.slot("song", "", from_text: readable_code, on.outside_change: start_over())

pub var song = saved_song()

// How things stood before the stroke or slide that's under way.
var settled = Version { own: saved_song() }
var history = undo.History<Version>.new(max_steps: 200)
pub var stroke: Stroke? = none

// Nothing is edited during a pinch.
pub var is_pinching = false

pub live groove = @song.groove
pub live forecast = Forecast(@groove)
pub live can_undo = @history.can_undo()
pub live can_redo = @history.can_redo()

// The slot keeps a copy of any text that this refuses, and doesn't just save over it.
fn readable_code(saved: Str) -> Text? {
  code = try json.try_decode<Text>(saved)
  if song_code.decode(code) is none { none } else { code }
}

fn saved_song() -> Song { song_code.decode(@slot.value) else Preset.sock_hop.song() }

task report_unreadable {
  run while @slot.is_unreadable

  toasts.show("Your saved song couldn't be read, so here's a new one.", kind: :warning)
}

// Drops any stroke or slide that's under way.
fn show_settled() {
  @stroke = none
  @song = @settled.shown()
}

// Has the storage and the address follow the history, so that a reload shows the same song.
fn save() {
  @slot.set(song_code.encode(@settled.own))
  if @settled.shared is some(shared) {
    router.replace("/#{song_code.encode(shared)}")
  } else if not router.fragment().is_empty() {
    router.replace("/")
  }
}

// Takes up what another tab has saved. The history goes, or Undo would erase that tab's work.
fn start_over() {
  @history.clear()
  @settled = Version { own: saved_song() }
  show_settled()
  follow_address()
}

// Shows the song that's in the address, or the person's own if there's none.
fn follow_address() {
  shared = song_code.decode(router.fragment())
  if shared == @settled.shared { return }

  // Links that are opened in a row are one step, so that Undo goes straight back from any of them.
  if shared is none or @settled.shared is none { @history.record(@settled) }
  @settled.shared = shared
  show_settled()
}

task open_link {
  restart on router.fragment()

  follow_address()
  if @settled.shared is not none {
    toasts.show("This groove is shared. A change saves it in place of yours, and Undo goes back.")
  } else if not router.fragment().is_empty() {
    toasts.show("That link is damaged, so its groove couldn't be opened.", kind: :error)
  }
}

// Ends any stroke or slide, and makes all that it did one step of the history.
pub fn settle() {
  @stroke = none
  if @song == @settled.shown() { return }
  @history.record(@settled)
  @settled = Version { own: @song }
  save()
}

fn change(make_change: pure fn(edit Song)) {
  settle()
  slide(make_change)
  settle()
}

// Makes a part of a change, as a slider does while it moves.
pub fn slide(make_change: pure fn(edit Song)) {
  if not @is_pinching { make_change(edit @song) }
}

pub fn load(loaded: Song) { change(song => song = loaded) }

pub fn set_tile(drum: Drum, step: Step, tile: Tile) {
  change(song => song.groove.lanes[Int(drum)][step] = tile)
}

pub fn add_wire(from: Drum, to: Drum) { change(song => song.groove.connect(from, to)) }

pub fn set_wire(index: Int, wire: Wire) { change(song => song.groove.wires[index] = wire) }

pub fn cut_wire(index: Int) {
  change(song => { _ = song.groove.wires.remove(index) })
}

pub fn undo_change() {
  settle()
  if @is_pinching or not @history.undo(edit @settled) { return }
  show_settled()
  save()
}

pub fn redo_change() {
  settle()
  if @is_pinching or not @history.redo(edit @settled) { return }
  show_settled()
  save()
}

pub fn press(pointer: Int, is_finger: Bool, drum: Drum, layout: Layout, point: Point) {
  if @is_pinching { return }
  settle()
  gesture = Gesture.at(@groove, drum, layout, point) else return
  @stroke = Stroke { pointer, is_finger, drum, gesture }
  drag(pointer, layout, point)
}

pub fn drag(pointer: Int, layout: Layout, point: Point) {
  if edit @stroke is some(stroke) and stroke.pointer == pointer and not stroke.has_stopped {
    var changed = copy @groove
    stroke.gesture.move_to(edit changed, stroke.drum, layout, point)

    // Most moves change nothing, and needn't set off a new forecast.
    if changed != @groove { @song.groove = changed }
  }
}

pub fn release(pointer: Int) {
  if @stroke is some(stroke) and stroke.pointer == pointer {
    if not stroke.has_stopped { stroke.gesture.release(edit @song.groove, stroke.drum) }
    settle()
  }
}

// A context menu ends a stroke, since it swallows a button's release. A phone asks for one whenever
// a finger rests, and a second may yet join that, so a finger's stroke isn't settled until it
// lifts.
pub fn stop_for_menu() {
  if edit @stroke is some(stroke) and stroke.is_finger {
    stroke.has_stopped = true
  } else {
    settle()
  }
}

// Takes back a stroke that the browser interrupted.
pub fn cancel(pointer: Int) {
  if @stroke is some(stroke) and stroke.pointer == pointer { show_settled() }
}

// Takes back what the first finger did.
pub fn begin_pinch() {
  @is_pinching = true
  show_settled()
}

pub fn end_pinch() { @is_pinching = false }
