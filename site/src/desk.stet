// One tab's view of the list, the song that it has open, and what each thing that can be done there
// does to the list. The methods that save return false if the browser refuses.
import ./history { Direction, History, Sheet }
import ./shelf { Entry, Shelf }
import ./song { Song }

pub type Desk { pub readonly shelf: Shelf, pub readonly history: History }

// Whether every song but one is just as it was, and there's no other new one.
spec fn agree_except(was: Shelf, now: Shelf, except: Text?) -> Bool {
  every id: Text { id == except or now.songs.get(id) == was.songs.get(id) }
}

spec fn adds_only(was: Shelf, now: Shelf, new_id: Text) -> Bool {
  not was.songs.has(new_id) and agree_except(was, now, new_id)
}

pub fn Desk.new(take shelf: Shelf, take first: Sheet) -> Desk {
  Desk { shelf, history: History(first) }
}

// The open song's id, if it's on the list.
pub fn Desk.kept_id(self) -> Text? {
  id = try @history.now().id
  if @shelf.songs.has(id) { id } else { none }
}

// A listed song as it would be opened.
pub fn sheet_of(shelf: Shelf, id: Str) -> Sheet? {
  entry = try shelf.songs.get(id)
  Sheet { id, name: entry.name, song: entry.song }
}

// Takes in what other tabs have done. Call it before anything that saves.
pub fn Desk.catch_up(edit self) {
  for id in @shelf.read_again() { @history.overrule(id, @shelf.songs[id].song) }
  for id in Set.of(@history.sheets.filter_map(sheet => sheet.id)) {
    if @shelf.songs.get(id) is some(entry) { @history.rename(id, entry.name) }
  }
}

pub fn Desk.open(edit self, take sheet: Sheet) {
  claim identical(@shelf, old @shelf) and @history.now() == old sheet
  claim never uses Storage

  @history.show(sheet)
}

// A song that isn't kept joins the list at its first change, with `new_id`.
pub fn Desk.change(edit self, song: Song, new_id: Str) -> Bool {
  claim @history.now().song == song
  claim Storage.set.calls.size == 1 and result == (Storage.set returned true)
  claim if result {
    @kept_id() is some(id) and @shelf.songs[id].song == song
  } else {
    identical(@shelf, old @shelf)
  }

  claim if (old self).kept_id() is some(id) {
    @kept_id() == id
      and agree_except(old @shelf, @shelf, id)
      and @shelf.songs[id] == Entry { ..(old @shelf).songs[id], song: @shelf.songs[id].song }
  } else {
    adds_only(old @shelf, @shelf, new_id) and result == (@kept_id() == new_id)
  }

  is_saved = if @kept_id() is some(id) { @shelf.set_music(id, song) } else { @join(new_id, song) }
  @history.show(Sheet { ..@history.now(), song, is_link: false })
  is_saved
}

// Adds the open song to the list, or a copy of it if it's there already.
pub fn Desk.keep(edit self, new_id: Str) -> Bool {
  claim adds_only(old @shelf, @shelf, new_id)
  claim if result {
    @kept_id() == new_id and @shelf.songs[new_id].song == (old @history).now().song
  } else {
    identical(self, old self)
  }

  open = copy @history.now()
  if @kept_id() is none { return @join(new_id, open.song) }
  if not @shelf.add(new_id, open.name, open.song) { return false }
  @history.show(Sheet { id: new_id, name: @shelf.songs[new_id].name, song: open.song })
  true
}

// Lists the open song, with this music. It gets a new id even if it once had one, so that a tab
// which still shows the deleted song doesn't follow it.
fn Desk.join(edit self, new_id: Str, song: Song) -> Bool {
  if not @shelf.add(new_id, @history.now().name, song) { return false }
  @history.mark_kept(new_id, @shelf.songs[new_id].name)
  true
}

// A step within one listed song is a change, and is saved. Any other only shows a song.
pub fn Desk.go(edit self, direction: Direction) -> Bool {
  require @history.can_go(direction)
  claim @history.sheets == old @history.sheets
  claim every id: Text {
    (was, now) = ((old @shelf).songs.get(id), @shelf.songs.get(id))
    now == was
      or (was is some(entry)
        and (old @history).now().id == id
        and @history.now().id == id
        and now == Entry { ..entry, song: @history.now().song })
  }

  left = @kept_id()
  @history.go(direction)
  if @kept_id() is some(id) and left == id {
    @shelf.set_music(id, @history.now().song)
  } else {
    true
  }
}

// Another tab may have deleted the song meanwhile, and then these two do nothing.
pub fn Desk.rename(edit self, id: Str, name: Str) -> Bool {
  claim agree_except(old @shelf, @shelf, id)
  claim @shelf.songs.get(id)
    == (old @shelf).songs.get(id).map(entry => if result { Entry { ..entry, name } } else { entry })

  if not @shelf.songs.has(id) { return true }
  if not @shelf.rename(id, name) { return false }
  @history.rename(id, name)
  true
}

pub fn Desk.delete(edit self, id: Str) -> Bool {
  claim agree_except(old @shelf, @shelf, id) and identical(@history, old @history)
  claim result == not @shelf.songs.has(id)

  not @shelf.songs.has(id) or @shelf.delete(id)
}
