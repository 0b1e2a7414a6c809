import ./room { Room }
import ./route { Route }

fn song_at(tempo: Int) -> Song { Song { route: Route(Room {}), tempo, swing: 0 } }

fn sheet(id: Str, tempo: Int) -> Sheet { Sheet { id, name: id, song: song_at(tempo) } }

fn history_of(steps: List<(Text, Int)>) -> History {
  var history = History(sheet(steps[0].0, steps[0].1))
  for (id, tempo) in steps { history.show(sheet(id, tempo)) }
  history
}

// Goes all the way in one direction, and returns what's shown after each step.
fn walk(edit history: History, direction: Direction) -> List<Text> {
  var shown = List<Text>()
  while history.can_go(direction) {
    history.go(direction)
    shown.push("{history.now().name} {history.now().song.tempo}")
  }

  shown
}

test "a new step ends what could be redone, but showing the same song again doesn't" {
  var history = history_of([("a", 90), ("a", 91), ("b", 70)])
  history.go(:undo)
  history.show(sheet("a", 91))
  expect history.can_go(:redo)
  history.show(sheet("a", 92))
  expect not history.can_go(:redo) and walk(edit history, :undo) == ["a 91", "a 90"]
}

test "the last 200 steps can be undone" {
  var history = history_of(List.filled_by(300, step => ("{step}", 90)))
  shown = walk(edit history, :undo)
  expect shown.size == 200 and shown.last() == "99 90"
}

test "another tab's change ends this one's steps in that song, both ways, and no others" {
  var history = history_of([
    ("a", 90), ("a", 91), ("b", 70), ("b", 71), ("a", 91), ("a", 92), ("a", 93), ("b", 71),
  ])
  for _ in 0..2 { history.go(:undo) }
  history.overrule("a", song_at(120))
  history.rename("b", "c")
  expect history.now() == sheet("a", 120)
  expect walk(edit history, :undo) == ["c 71", "c 70", "a 120"]
  expect walk(edit history, :redo) == ["c 70", "c 71", "a 120", "c 71"]
}
