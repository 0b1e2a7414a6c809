import page { FakeStorage }
import random
import ./room { Room }
import ./route { Route }

with Storage = FakeStorage.new()

type Move = look | pick | change | keep | undo | redo | rename | delete | fill_storage

// No two rounds have the same music.
fn music(round: Int) -> Song { Song { route: Route(Room {}), tempo: 60 + round, swing: 0 } }

// What's saved is read afresh after each move, and judged by README.md's rules for My songs alone.
test "three tabs lose no song, and change only the one that they're told to" (seed: u32) {
  var rng = random.new(seed), saved = Shelf()

  // For a tab and a song, the music that it has had in that tab since another one changed it.
  var own_work = Map<(Int, Text), List<Song>>()
  var desks = List.filled(3, Desk(Shelf(), Sheet { name: "Hop", song: music(0) }))
  for round in 1..=80 {
    (tab, move) = (rng.below(5) / 2, pick_move(edit rng))
    edit desk = desks[tab]
    (before, was, was_kept) = (copy saved, copy desk.history.now(), desk.kept_id())
    target = before.newest_first().get(rng.below(before.songs.size + 1)) else "gone"
    is_saved = match move {
      :look | :pick => {
        fresh = Sheet { name: "Hop", song: music(round) }
        desk.open(if move == :pick { sheet_of(before, target) else fresh } else { fresh })
        true
      }
      :change => desk.change(music(round), "{round}")
      :keep => desk.keep("{round}")
      :undo => not desk.history.can_go(:undo) or desk.go(:undo)
      :redo => not desk.history.can_go(:redo) or desk.go(:redo)
      :rename => desk.rename(target, "Round {round}")
      :delete => desk.delete(target)
      :fill_storage => {
        Storage.is_full = not Storage.is_full and rng.below(3) == 0
        true
      }
    }

    saved = Shelf()
    (now, kept) = (copy desk.history.now(), desk.kept_id())
    expect is_saved or (Storage.is_full and saved.songs == before.songs)

    for id, entry in before.songs {
      if move == :delete and id == target {
        expect not saved.songs.has(id)
        continue
      }

      after = saved.songs.get(id) else panic("{entry.name} was lost to {move.name}")
      is_renamed = move == :rename and id == target and is_saved
      expect after.name == if is_renamed { "Round {round}" } else { entry.name }
      if after.song == entry.song { continue }

      expect move is :change | :undo | :redo and was_kept == id and kept == id
      if move != :change { expect own_work[(tab, copy id)].has(after.song) }
      own_work.retain(((worker, song_id), _) => worker == tab or song_id != id)
    }

    added = saved.newest_first().filter(id => not before.songs.has(id))
    should_add = is_saved and (move == :keep or (move == :change and was_kept is none))
    expect added.size == if should_add { 1 } else { 0 }
    for id in added {
      expect kept == id and saved.newest_first()[0] == id and now.name.starts_with(was.name)
    }

    if move == :change { expect now.song == music(round) }
    if move is :keep | :rename | :delete { expect now.song == was.song }
    if move == :change and kept is some(id) {
      own_work.get_or_insert((tab, copy id), []).extend([was.song, now.song])
      if is_saved { expect saved.songs[id].song == now.song }
    }

    for other in 0..3 {
      shown = copy desks[other].history.now()
      desks[other].catch_up()
      follows = shown.id is some(id)
        and saved.songs.has(id)
        and saved.songs[id].song != before.songs.get(id)?.song
      expect desks[other].shelf.songs == saved.songs and desks[other].history.now().id == shown.id
      expect desks[other].history.now().song == if follows { now.song } else { shown.song }
    }
  }
}

fn pick_move(edit rng: random.Rng) -> Move {
  moves = Move.all.list() + [:pick, :change, :change, :undo, :undo, :undo, :redo]
  moves[rng.below(moves.size)]
}
