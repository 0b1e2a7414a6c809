import page { FakeStorage }
import ./presets { Preset }

with Storage = FakeStorage.new()

fn at_tempo(tempo: Int) -> Song { Song { ..Preset.sock_hop.song(), tempo } }

fn listed(shelf: Shelf) -> List<Text> {
  shelf.newest_first().map(id => "{shelf.songs[id].name} {shelf.songs[id].song.tempo}")
}

fn add_song(edit shelf: Shelf, name: Str, tempo: Int) -> Text {
  id = "{name}-{tempo}"
  expect shelf.add(id, name, at_tempo(tempo))
  id
}

fn save_as_old_page(tempo: Int) {
  expect Storage.set(:local, "song", "\"{song_code.encode(at_tempo(tempo))}\"")
}

test "songs are listed by when they joined, whatever is done to them later" {
  var shelf = Shelf()
  ids = [90, 91, 92, 93].map(tempo => add_song(edit shelf, "Hop", tempo))
  expect shelf.set_music(ids[0], at_tempo(70)) and shelf.rename(ids[2], "<b>\"é\"</b>")
  expect shelf.delete(ids[1])
  _ = add_song(edit shelf, "Hop", 94)
  expect listed(shelf) == ["Hop 2 94", "Hop 4 93", "<b>\"é\"</b> 92", "Hop 70"]
  expect Shelf().songs == shelf.songs
}

test "two tabs that save at the same moment lose nothing, and then agree" {
  var first = Shelf()
  (verse, chorus) = (add_song(edit first, "Verse", 90), add_song(edit first, "Chorus", 90))
  var second = Shelf()
  expect first.set_music(verse, at_tempo(91)) and second.rename(chorus, "Refrain")
  _ = (add_song(edit first, "Intro", 70), add_song(edit second, "Outro", 71))
  expect first.read_again().size == 1 and second.read_again().has(verse)
  expect listed(first) == listed(second)
  expect listed(first).sorted() == ["Intro 70", "Outro 71", "Refrain 90", "Verse 91"]
}

test "the old page's song becomes My song, once" {
  save_as_old_page(90)
  expect listed(Shelf()) == ["My song 90"]
  save_as_old_page(70)
  var shelf = Shelf()
  expect listed(shelf) == ["My song 90"] and shelf.delete(old_id)
  expect listed(Shelf()).is_empty()
}

test "the old page's song is listed even if there's no room to move it" {
  save_as_old_page(90)
  Storage.is_full = true
  expect listed(Shelf()) == ["My song 90"]
}

test "a save that's refused leaves the list as it was" {
  var shelf = Shelf()
  id = add_song(edit shelf, "Hop", 90)
  Storage.is_full = true
  expect not shelf.add("new", "Hop", at_tempo(91))
  expect not shelf.set_music(id, at_tempo(92)) and not shelf.rename(id, "Skip")
  expect listed(shelf) == ["Hop 90"] and listed(Shelf()) == ["Hop 90"]
}

test "a text that isn't a song is counted and left alone" {
  key = each("song", "songs/first", "songs/7")
  text = each("", "not even JSON", `"v1-90-5--13"`, `{"name":"Hop","place":1,"music":"v2"}`)
  expect Storage.set(:local, key, text)
  var shelf = Shelf()
  expect shelf.delete(add_song(edit shelf, "Hop", 90))
  _ = add_song(edit shelf, "Hop", 91)
  expect listed(Shelf()) == ["Hop 91"] and Shelf().unreadable_count() == 1
  expect Storage.get(:local, key) == text
}

test "the format stays as it is, so that saved songs go on opening" {
  music = song_code.encode(at_tempo(90))
  expect Storage.set(:local, "songs/7", "\{\"name\":\"Hop\",\"place\":3,\"music\":\"{music}\"}")
  expect Shelf().songs.get("7") == Entry { name: "Hop", place: 3, song: at_tempo(90) }
}
