// The song that's being worked on, the list that it's saved in after each change, and the address.
import page
import router
import storage
import widgets/toasts
import ./bookmark
import ./desk { sheet_of }
import ./forecast { Forecast }
import ./gesture { Gesture, Point }
import ./history { Direction, Sheet }
import ./layout { Layout }
import ./room { Drum, Room, Step, Tile, Wire }
import ./route { RoomLetter, Route }
import ./shelf { watched_prefix }
import ./song { Song }
import ./song_code

// A gesture that's under way. One that has stopped does no more, but can still be taken back.
pub data Stroke {
  pointer: Int,
  is_finger: Bool,
  letter: RoomLetter,
  drum: Drum,
  gesture: Gesture,
  has_stopped: Bool = false,
}

// A wire that's being pulled out of a socket.
pub data Pull { is_finger: Bool, letter: RoomLetter, from: Drum, end: Point }

var desk = bookmark.first_desk()

// How things stood before the stroke or slide that's under way.
live settled = @desk.history.now()

pub var song = @settled.song
pub var stroke: Stroke? = none
pub var pull: Pull? = none

pub live dragged_letter: RoomLetter? = if @stroke is some(stroke) {
  stroke.letter
} else {
  @pull?.letter
}

// Nothing is edited during a pinch.
pub var is_pinching = false

pub live route = @song.route
pub live forecast = Forecast(@route)
pub live can_undo = @desk.history.can_go(:undo)
pub live can_redo = @desk.history.can_go(:redo)

pub live shelf = @desk.shelf
pub live name = @settled.name
pub live kept_id = @desk.kept_id()
pub live is_saved = @kept_id is some(id) and @shelf.songs[id].song == @settled.song

pub live unreadable_notice: Text? = match @shelf.unreadable_count() {
  0 => none
  1 => "A saved song couldn't be read. Its text is still in this browser."
  count => "{count} saved songs couldn't be read. Their text is still in this browser."
}

live other_tabs = storage.watch(watched_prefix, on.outside_change: catch_up())

task report_unreadable {
  restart on @unreadable_notice

  if @unreadable_notice is some(notice) { toasts.show(notice, kind: :warning) }
}

// A run of refusals shows one notice at a time.
action report_refusal() {
  skip if running

  toasts.show(
    "This browser refused to save that. Its storage may be full, or turned off.",
    kind: :error,
    duration: 8s,
  )
  await sleep(8s)
}

// Drops any stroke, pull or slide that's under way.
pub fn show_settled() {
  @stroke = none
  @pull = none
  @song = @settled.song
}

// Takes in what other tabs have done. A tab that was asleep may not have heard, so this also comes
// before each save.
fn catch_up() {
  was = copy @settled.song
  @desk.catch_up()
  if @settled.song != was { show_settled() }
  _ = bookmark.set_for_tab(@settled)
}

// Shows the song that has just been opened or changed, and sees that a reload would show it too.
fn finish(is_stored: Bool) {
  show_settled()
  if @settled.is_link {
    router.replace("/#{song_code.encode(@song)}")
  } else if not router.fragment().is_empty() {
    router.replace("/")
  }

  is_marked = bookmark.set_for_tab(@settled)
  is_last = @kept_id.map(id => bookmark.set_last(id)) else true
  if not (is_stored and is_marked and is_last) { report_refusal() }
}

fn show(take sheet: Sheet) {
  @desk.open(sheet)
  finish(true)
}

task follow_address {
  restart on router.fragment()

  if song_code.decode(router.fragment()) is some(shared) {
    if @settled.is_link and @settled.song == shared { return }
    show(Sheet { name: "Shared groove", song: shared, is_link: true })
    toasts.show("This groove is shared. Change it or press Keep, and it joins My songs.")
    return
  }

  if not router.fragment().is_empty() {
    toasts.show("That link is damaged, so its groove couldn't be opened.", kind: :error)
  }

  catch_up()
  if @settled.is_link { show(bookmark.for_tab(@shelf) else bookmark.last(@shelf)) }
}

// Ends any stroke or slide, and makes all that it did one step of the history.
pub fn settle() {
  @stroke = none
  if @song == @settled.song { return }

  // If another tab has changed this song meanwhile, catching up drops the stroke.
  catch_up()
  if @song != @settled.song { finish(@desk.change(@song, page.uuid())) }
}

fn change(make_change: pure fn(edit Song)) {
  settle()
  slide(make_change)
  settle()
}

// Makes a part of a change, as a slider does while it moves.
pub fn slide(make_change: pure fn(edit Song)) {
  if not @is_pinching { make_change(edit @song) }
}

// Shows a song that isn't kept yet.
pub fn look_at(name: Str, song: Song) {
  settle()
  show(Sheet { name, song })
}

pub fn pick(id: Str) {
  settle()
  catch_up()
  show(sheet_of(@shelf, id) else return)
}

pub fn keep() {
  settle()
  catch_up()
  finish(@desk.keep(page.uuid()))
}

pub fn rename(id: Str, name: Str) {
  catch_up()
  is_stored = @desk.rename(id, name)
  if not (bookmark.set_for_tab(@settled) and is_stored) { report_refusal() }
}

pub fn delete(id: Str) {
  catch_up()
  if not @desk.delete(id) { report_refusal() }
}

// Returns false if a pinch or another tab's change came first.
pub fn set_route(changed: Route) -> Bool {
  was = copy @route
  change(song => if song.route == was { song.route = changed })
  @route == changed
}

// Settling first may take in another tab's change, in which the room has gone.
fn change_room(letter: RoomLetter, make_change: pure fn(edit Room)) {
  change(song => {
    if not song.route.has(letter) { return }
    var room = copy song.route.room(letter)
    make_change(edit room)
    song.route.set_room(letter, room)
  })
}

pub fn set_tile(letter: RoomLetter, drum: Drum, step: Step, tile: Tile) {
  change_room(letter, room => room.lanes[Int(drum)][step] = tile)
}

pub fn add_wire(letter: RoomLetter, from: Drum, to: Drum) {
  change_room(letter, room => room.connect(from, to))
}

pub fn set_pull(moved: Pull?) {
  if not @is_pinching { @pull = moved }
}

pub fn set_wire(letter: RoomLetter, index: Int, wire: Wire) {
  change_room(letter, room => room.wires[index] = wire)
}

pub fn cut_wire(letter: RoomLetter, index: Int) {
  change_room(letter, room => { _ = room.wires.remove(index) })
}

// If the step changes a room of the open song, or brings one back, this returns its first stop.
pub fn undo_or_redo(direction: Direction) -> Size? {
  settle()
  catch_up()
  if @is_pinching or not @desk.history.can_go(direction) { return none }
  was = copy @settled
  finish(@desk.go(direction))
  if @settled.is_same_song(was) { @route.first_changed_stop(was.song.route) } else { none }
}

pub fn press(
  pointer: Int,
  is_finger: Bool,
  letter: RoomLetter,
  drum: Drum,
  layout: Layout,
  point: Point,
) {
  if @is_pinching { return }
  settle()
  if not @route.has(letter) { return }
  gesture = Gesture.at(@route.room(letter), drum, layout, point) else return
  @stroke = Stroke { pointer, is_finger, letter, drum, gesture }
  drag(pointer, layout, point)
}

pub fn drag(pointer: Int, layout: Layout, point: Point) {
  if edit @stroke is some(stroke) and stroke.pointer == pointer and not stroke.has_stopped {
    var changed = copy @route.room(stroke.letter)
    stroke.gesture.move_to(edit changed, stroke.drum, layout, point)
    show_stroke(stroke.letter, changed)
  }
}

// Most moves change nothing, and needn't set off a new forecast.
fn show_stroke(letter: RoomLetter, take changed: Room) {
  if changed != @route.room(letter) { @song.route.set_room(letter, changed) }
}

pub fn release(pointer: Int) {
  if @stroke is some(stroke) and stroke.pointer == pointer {
    var changed = copy @route.room(stroke.letter)
    if not stroke.has_stopped { stroke.gesture.release(edit changed, stroke.drum) }
    show_stroke(stroke.letter, changed)
    settle()
  }
}

// A context menu ends a stroke, since it swallows a button's release. A phone asks for one whenever
// a finger rests, and a second may yet join that, so a finger's stroke isn't settled until it
// lifts.
pub fn stop_for_menu() {
  if edit @stroke is some(stroke) and stroke.is_finger {
    stroke.has_stopped = true
  } else {
    settle()
  }
}

// Takes back a stroke that the browser interrupted.
pub fn cancel(pointer: Int) {
  if @stroke is some(stroke) and stroke.pointer == pointer { show_settled() }
}

// Takes back what the first finger did.
pub fn begin_pinch() {
  @is_pinching = true
  show_settled()
}

pub fn end_pinch() { @is_pinching = false }
