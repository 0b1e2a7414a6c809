// One tab's view of the list, the song that it has open, and what each thing that can be done there
// does to the list. The methods that save return false if the browser refuses.
import ./history { Direction, History, Sheet }
import ./shelf { Shelf }
import ./song { Song }

pub type Desk { pub readonly shelf: Shelf, pub readonly history: History }

pub fn Desk.new(take shelf: Shelf, take first: Sheet) -> Desk {
  Desk { shelf, history: History(first) }
}

// The open song's id, if it's on the list.
pub fn Desk.kept_id(self) -> Text? {
  id = try @history.now().id
  if @shelf.songs.has(id) { id } else { none }
}

// A listed song as it would be opened.
pub fn sheet_of(shelf: Shelf, id: Str) -> Sheet? {
  entry = try shelf.songs.get(id)
  Sheet { id, name: entry.name, song: entry.song }
}

// Takes in what other tabs have done. Call it before anything that saves.
pub fn Desk.catch_up(edit self) {
  for id in @shelf.read_again() { @history.overrule(id, @shelf.songs[id].song) }
  for id in Set.of(@history.sheets.filter_map(sheet => sheet.id)) {
    if @shelf.songs.get(id) is some(entry) { @history.rename(id, entry.name) }
  }
}

pub fn Desk.open(edit self, take sheet: Sheet) { @history.show(sheet) }

// A song that isn't kept joins the list at its first change, with `new_id`.
pub fn Desk.change(edit self, song: Song, new_id: Str) -> Bool {
  is_saved = if @kept_id() is some(id) { @shelf.set_music(id, song) } else { @join(new_id, song) }
  @history.show(Sheet { ..@history.now(), song, is_link: false })
  is_saved
}

// Adds the open song to the list, or a copy of it if it's there already.
pub fn Desk.keep(edit self, new_id: Str) -> Bool {
  open = copy @history.now()
  if @kept_id() is none { return @join(new_id, open.song) }
  if not @shelf.add(new_id, open.name, open.song) { return false }
  @history.show(Sheet { id: new_id, name: @shelf.songs[new_id].name, song: open.song })
  true
}

// Lists the open song, with this music. It gets a new id even if it once had one, so that a tab
// which still shows the deleted song doesn't follow it.
fn Desk.join(edit self, new_id: Str, song: Song) -> Bool {
  if not @shelf.add(new_id, @history.now().name, song) { return false }
  @history.mark_kept(new_id, @shelf.songs[new_id].name)
  true
}

// A step within one listed song is a change, and is saved. Any other only shows a song.
pub fn Desk.go(edit self, direction: Direction) -> Bool {
  require @history.can_go(direction)

  left = @kept_id()
  @history.go(direction)
  if @kept_id() is some(id) and left == id {
    @shelf.set_music(id, @history.now().song)
  } else {
    true
  }
}

// Another tab may have deleted the song meanwhile, and then these two do nothing.
pub fn Desk.rename(edit self, id: Str, name: Str) -> Bool {
  if not @shelf.songs.has(id) { return true }
  if not @shelf.rename(id, name) { return false }
  @history.rename(id, name)
  true
}

pub fn Desk.delete(edit self, id: Str) -> Bool { not @shelf.songs.has(id) or @shelf.delete(id) }
