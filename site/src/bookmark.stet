// Remembers which song to come back to: for this tab after a reload, and for the plain address.
import browser
import json { Json }
import page
import ./desk { Desk, sheet_of }
import ./history { Sheet }
import ./presets { Preset }
import ./shelf { Shelf }
import ./song_code

const tab_key = "open-song"
const last_key = "last-song"

// The name and the music are for a song that isn't on the list, or is deleted later.
data SavedSheet { id: Text?, name: Text, music: Text }
SavedSheet is Json { is_saved = true }

// A tab that's reloaded goes on with its own song, whatever other tabs have opened since.
pub fn first_desk() -> Desk {
  shelf = Shelf()
  first = if for_tab(shelf) is some(sheet) and is_coming_back() { sheet } else { last(shelf) }
  Desk(shelf, first)
}

// Whether the page was loaded by a reload, Back or Forward, and not by going to its address.
fn is_coming_back() -> Bool {
  load = window.performance.get_entries_by_type("navigation").first()
  load?.as<PerformanceNavigationTiming>()?.type != :navigate
}

// A link's song is in the address, so the tab goes on remembering the one that it had before.
pub fn set_for_tab(sheet: Sheet) -> Bool {
  saved = SavedSheet { id: sheet.id, name: sheet.name, music: song_code.encode(sheet.song) }
  sheet.is_link or update(:session, tab_key, json.encode(saved))
}

pub fn for_tab(shelf: Shelf) -> Sheet? {
  saved = try json.try_decode<SavedSheet>(try Storage.get(:session, tab_key))
  if saved.id is some(id) and sheet_of(shelf, id) is some(listed) { return listed }
  Sheet { name: saved.name, song: try song_code.decode(saved.music) }
}

pub fn set_last(id: Str) -> Bool { update(:local, last_key, id) }

// The listed song that was last opened or changed, or else the newest, or else the first preset.
pub fn last(shelf: Shelf) -> Sheet {
  if Storage.get(:local, last_key) is some(id) and sheet_of(shelf, id) is some(sheet) {
    return sheet
  }

  if shelf.newest_first().first() is some(id) and sheet_of(shelf, id) is some(sheet) {
    return sheet
  }

  Sheet { name: Preset.sock_hop.label, song: Preset.sock_hop.song() }
}

fn update(area: page.StorageArea, key: Str, text: Str) -> Bool {
  proved require key == tab_key or key == last_key

  Storage.get(area, key) == text or Storage.set(area, key, text)
}
