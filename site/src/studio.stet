// The song that's being worked on, the list that it's saved in after each change, and the address.
//
// A change begins as a draft, which is shown and heard but not saved. Settling the draft saves it,
// as one step of the history, and `show_settled` drops it.
import page
import router
import storage
import widgets/toasts
import ./bookmark
import ./desk { sheet_of }
import ./drags
import ./forecast { Forecast }
import ./history { Direction, Sheet }
import ./room { Drum, Room, Step, Tile }
import ./route { RoomLetter, Route }
import ./shelf { watched_prefix }
import ./song { Song }
import ./song_code

var desk = bookmark.first_desk()

// How things stand without the draft.
live settled = @desk.history.now()

// The song with any draft in it.
pub var song = @settled.song

// While this is set, no draft can be made, and Undo and Redo do nothing.
var is_frozen = false

pub live route = @song.route
pub live forecast = Forecast(@route)
pub live can_undo = @desk.history.can_go(:undo)
pub live can_redo = @desk.history.can_go(:redo)

pub live shelf = @desk.shelf
pub live name = @settled.name
pub live kept_id = @desk.kept_id()
pub live is_saved = @kept_id is some(id) and @shelf.songs[id].song == @settled.song

pub live unreadable_notice: Text? = match @shelf.unreadable_count() {
  0 => none
  1 => "A saved song couldn't be read. Its text is still in this browser."
  count => "{count} saved songs couldn't be read. Their text is still in this browser."
}

live other_tabs = storage.watch(watched_prefix, on.outside_change: catch_up())

task report_unreadable {
  restart on @unreadable_notice

  if @unreadable_notice is some(notice) { toasts.show(notice, kind: :warning) }
}

// A run of refusals shows one notice at a time.
action report_refusal() {
  skip if running

  toasts.show(
    "This browser refused to save that. Its storage may be full, or turned off.",
    kind: :error,
    duration: 8s,
  )
  await sleep(8s)
}

// Drops the draft, and any drag that's under way.
pub fn show_settled() {
  drags.forget_all()
  @song = @settled.song
}

pub fn freeze() {
  @is_frozen = true
  show_settled()
}

pub fn thaw() { @is_frozen = false }

// Takes in what other tabs have done. A tab that was asleep may not have heard, so this also comes
// before each save.
fn catch_up() {
  was = copy @settled.song
  @desk.catch_up()
  if @settled.song != was { show_settled() }
  _ = bookmark.set_for_tab(@settled)
}

// Shows the song that has just been opened or changed, and sees that a reload would show it too.
fn finish(is_stored: Bool) {
  show_settled()
  if @settled.is_link {
    router.replace("/#{song_code.encode(@song)}")
  } else if not router.fragment().is_empty() {
    router.replace("/")
  }

  is_marked = bookmark.set_for_tab(@settled)
  is_last = @kept_id.map(id => bookmark.set_last(id)) else true
  if not (is_stored and is_marked and is_last) { report_refusal() }
}

fn show(take sheet: Sheet) {
  @desk.open(sheet)
  finish(true)
}

task follow_address {
  restart on router.fragment()

  if song_code.decode(router.fragment()) is some(shared) {
    if @settled.is_link and @settled.song == shared { return }
    show(Sheet { name: "Shared groove", song: shared, is_link: true })
    toasts.show("This groove is shared. Change it or press Keep, and it joins My songs.")
    return
  }

  if not router.fragment().is_empty() {
    toasts.show("That link is damaged, so its groove couldn't be opened.", kind: :error)
  }

  catch_up()
  if @settled.is_link { show(bookmark.for_tab(@shelf) else bookmark.last(@shelf)) }
}

// Saves the draft, as one step of the history. A stroke that was making it goes no further.
pub fn settle() {
  drags.forget_stroke()
  if @song == @settled.song { return }

  // If another tab has changed this song meanwhile, catching up drops the draft.
  catch_up()
  if @song != @settled.song { finish(@desk.change(@song, page.uuid())) }
}

fn change(make_change: pure fn(edit Song)) {
  settle()
  draft(make_change)
  settle()
}

// Adds to the draft, as a slider or a stroke does while it moves.
pub fn draft(make_change: pure fn(edit Song)) {
  if not @is_frozen { make_change(edit @song) }
}

// Shows a song that isn't kept yet.
pub fn look_at(name: Str, song: Song) {
  settle()
  show(Sheet { name, song })
}

pub fn pick(id: Str) {
  settle()
  catch_up()
  show(sheet_of(@shelf, id) else return)
}

pub fn keep() {
  settle()
  catch_up()
  finish(@desk.keep(page.uuid()))
}

pub fn rename(id: Str, name: Str) {
  catch_up()
  is_stored = @desk.rename(id, name)
  if not (bookmark.set_for_tab(@settled) and is_stored) { report_refusal() }
}

pub fn delete(id: Str) {
  catch_up()
  if not @desk.delete(id) { report_refusal() }
}

// Returns false if the song is frozen, or another tab's change came first.
pub fn set_route(changed: Route) -> Bool {
  was = copy @route
  change(song => if song.route == was { song.route = changed })
  @route == changed
}

// Settling first may take in another tab's change, in which the room has gone.
pub fn change_room(letter: RoomLetter, make_change: pure fn(edit Room)) {
  change(song => {
    if not song.route.has(letter) { return }
    var room = copy song.route.room(letter)
    make_change(edit room)
    song.route.set_room(letter, room)
  })
}

pub fn set_tile(letter: RoomLetter, drum: Drum, step: Step, tile: Tile) {
  change_room(letter, room => room.lanes[Int(drum)][step] = tile)
}

// If the step changes a room of the open song, or brings one back, this returns its first stop.
pub fn undo_or_redo(direction: Direction) -> Size? {
  settle()
  catch_up()
  if @is_frozen or not @desk.history.can_go(direction) { return none }
  was = copy @settled
  finish(@desk.go(direction))
  if @settled.is_same_song(was) { @route.first_changed_stop(was.song.route) } else { none }
}
