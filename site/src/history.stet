// What one tab has shown, for Undo and Redo. Each change and each opening is a step.
import ./song { Song }

const max_steps = 200

// A song as it was shown. It's kept if its id is on the list. One that came by a link is in the
// page's address until it's changed or kept.
pub data Sheet { id: Text? = none, name: Text, song: Song, is_link: Bool = false }

// Songs that were never kept have no ids, so they go by their names.
pub fn Sheet.is_same_song(self, other: Sheet) -> Bool {
  @id == other.id and @name == other.name and not (@is_link and other.is_link)
}

pub type History { pub readonly sheets: List<Sheet>, at: Int }
  claim 0 <= @at < @sheets.size

pub fn History.new(take first: Sheet) -> History { History { sheets: [first], at: 0 } }

pub fn History.now(self) -> read Sheet { @sheets[@at] }

pub type Direction = undo | redo

pub fn History.can_go(self, direction: Direction) -> Bool {
  if direction == :undo { @at > 0 } else { @at + 1 < @sheets.size }
}

pub fn History.go(edit self, direction: Direction) {
  require @can_go(direction)

  @at += if direction == :undo { -1 } else { 1 }
}

// Takes a step, unless it leads to what's already shown.
pub fn History.show(edit self, take sheet: Sheet) {
  claim @now() == sheet

  if sheet == @now() { return }
  @sheets.truncate(@at + 1)
  @sheets.push(sheet)
  if @sheets.size > max_steps + 1 { _ = @sheets.remove(0) }
  @at = @sheets.size - 1
}

// Says that the song on show has joined the list, which isn't a step.
pub fn History.mark_kept(edit self, id: Str, name: Str) {
  @sheets[@at] = Sheet { id, name, song: @now().song }
}

pub fn History.rename(edit self, id: Str, name: Str) {
  for edit sheet in @sheets {
    if sheet.id == id { sheet.name = name }
  }
}

// Takes in another tab's change to a song. This tab's changes to that one are forgotten, since
// undoing them would erase that tab's work. Its other steps stay.
pub fn History.overrule(edit self, id: Str, song: Song) {
  claim every sheet in @sheets { sheet.id != id or sheet.song == song }
  claim @now()
    == if (old self).now().id == id { Sheet { ..(old self).now(), song } } else { (old self).now() }

  var kept = List<Sheet>(), at = 0
  for index, was in @sheets {
    sheet = if was.id == id { Sheet { ..was, song: copy song } } else { was }
    if kept.last() != sheet { kept.push(sheet) }
    if index == @at { at = kept.size - 1 }
  }

  self = History { sheets: kept, at }
}
