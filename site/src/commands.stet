// The keyboard shortcuts that work anywhere on the page, and the commands that both change the song
// and move the player, which buttons share with those keys.
import widgets/shortcuts { Command }
import ./help
import ./history { Direction }
import ./player
import ./scene
import ./song { Song }
import ./studio
import ./surprise

pub type Action = play | previous_bar | next_bar | surprise | undo | redo | help

pub const all: List<Command<Action>> = [
  Command { id: Action.play, label: "Play or stop", keys: "space" },
  Command { id: Action.previous_bar, label: "Previous bar", keys: "[" },
  Command { id: Action.next_bar, label: "Next bar", keys: "]" },
  Command { id: Action.surprise, label: "Surprise me", keys: "shift+s" },
  Command { id: Action.undo, label: "Undo", keys: "mod+z" },
  Command { id: Action.redo, label: "Redo", keys: "mod+shift+z" },
  Command { id: Action.help, label: "How it works", keys: "?" },
]

var listener = shortcuts.Listener()

pub fn press(event: KeyEvent) {
  chosen = @listener.press(event, all) else return
  match chosen {
    :play => if not event.repeat { player.toggle() }
    :previous_bar => player.skip(-1)
    :next_bar => player.skip(1)
    :surprise => surprise_me()
    :undo => undo_or_redo(:undo)
    :redo => undo_or_redo(:redo)
    :help => help.open()
  }
}

// Shows a song that isn't kept yet, from its first bar.
pub fn start_from(name: Str, song: Song) {
  studio.look_at(name, song)
  player.go_to(0)
}

pub fn surprise_me() {
  start_from("Surprise", surprise.song(Random.below(1_000_000_000)))
}

// When it's stopped, the lanes go to the room that has changed.
pub fn undo_or_redo(direction: Direction) {
  stop = studio.undo_or_redo(direction) else return
  if not player.is_playing and studio.route.stops[stop].letter != scene.letter {
    player.go_to_stop(stop)
  }
}
