// The list of songs, as it is in the browser's storage. Each song has a key of its own, so one
// tab's save can't undo another's, and a damaged song costs no other.
//
// A save that the browser refuses returns false, and leaves the list as it was.
import json { Json }
import ./song { Song }
import ./song_code
import ./song_name

const key_prefix = "songs/"

// The page once kept a single song, under this key. It's listed with this id.
const old_key = "song"
const old_id = "first"

// How all of those keys begin.
pub const watched_prefix = "song"

// A song that joins the list later has a higher place.
pub data Entry { name: Text, place: Int, song: Song }

data SavedEntry { name: Text, place: Int, music: Text }
SavedEntry is Json { is_saved = true }

// Both maps are by id. `texts` has what was last read or written, even if it isn't a song.
pub type Shelf { pub readonly songs: Map<Text, Entry>, texts: Map<Text, Text> }

pub fn Shelf.new() -> Shelf {
  var shelf = Shelf { songs: Map(), texts: Map() }
  _ = shelf.read_again()

  // If this is refused, the old song goes on being read from where it is.
  if Storage.get(:local, key_of(old_id)) is none and shelf.songs.get(old_id) is some(entry) {
    _ = shelf.write(old_id, copy entry)
  }

  shelf
}

pub fn Shelf.unreadable_count(self) -> Int { @texts.count((id, _) => not @songs.has(id)) }

// The songs' ids.
pub fn Shelf.newest_first(self) -> List<Text> {
  @songs.keys().sorted_by(id => (@songs[id].place, id[..])).reversed()
}

// Takes in what other tabs have done, and returns the ids of the songs that have new music.
pub fn Shelf.read_again(edit self) -> List<Text> {
  claim never uses Storage.set

  texts = stored_texts()
  var changed = List<Text>()
  for id, text in texts {
    if @texts.get(id) == text { continue }
    was = @songs.swap_remove(id)
    entry = read_entry(id, text) else continue
    if was?.song != entry.song { changed.push(id) }
    @songs[id] = entry
  }

  @songs.retain((id, _) => texts.has(id))
  @texts = texts
  changed
}

pub fn Shelf.add(edit self, id: Str, wanted_name: Str, song: Song) -> Bool {
  require not @songs.has(id) and not @texts.has(id)
  claim before Storage.set(_, key, _) { key == key_of(id) }

  name = song_name.first_free(wanted_name, Set.of(@songs.map((_, entry) => entry.name)))
  place = (@songs.map((_, entry) => entry.place).max() else 0) + 1
  @write(id, Entry { name, place, song })
}

pub fn Shelf.set_music(edit self, id: Str, song: Song) -> Bool {
  require @songs.has(id)
  claim before Storage.set(_, key, _) { key == key_of(id) }

  @write(id, Entry { ..@songs[id], song })
}

pub fn Shelf.rename(edit self, id: Str, name: Str) -> Bool {
  require @songs.has(id)
  claim before Storage.set(_, key, _) { key == key_of(id) }

  @write(id, Entry { ..@songs[id], name })
}

pub fn Shelf.delete(edit self, id: Str) -> Bool {
  require @songs.has(id)
  claim before Storage.set(_, key, _) { key == key_of(id) or (id == old_id and key == old_key) }

  // The old copy goes first, or it would be listed again.
  if id == old_id and not Storage.set(:local, old_key, none) { return false }
  if not Storage.set(:local, key_of(id), none) { return false }
  @songs.swap_remove(id)
  @texts.swap_remove(id)
  true
}

fn Shelf.write(edit self, id: Str, take entry: Entry) -> Bool {
  claim Storage.set.calls.size == 1 and result == (Storage.set returned true)
  claim before Storage.set(area, _, saved) {
    area == :local and saved is some(written) and read_entry(id, written) == old entry
  }

  proof song_code.reads_back(entry.song)
  music = song_code.encode(entry.song)
  text = json.encode(SavedEntry { name: entry.name, place: entry.place, music })
  if not Storage.set(:local, key_of(id), text) { return false }
  @songs[id] = entry
  @texts[id] = text
  true
}

fn key_of(id: Str) -> Text { "{key_prefix}{id}" }

fn stored_texts() -> Map<Text, Text> {
  var texts = Map<Text, Text>()
  if Storage.get(:local, old_key) is some(text) { texts[old_id] = text }
  for key in Storage.keys(:local) {
    id = key.strip_prefix(key_prefix) else continue
    texts[id] = Storage.get(:local, key) else continue
  }

  texts
}

fn read_entry(id: Str, text: Str) -> Entry? {
  if id == old_id and json.try_decode<Text>(text) is some(music) {
    return Entry { name: "My song", place: 0, song: try song_code.decode(music) }
  }

  SavedEntry { name, place, music } = try json.try_decode<SavedEntry>(text)
  Entry { name, place, song: try song_code.decode(music) }
}
