// The keyboard shortcuts that work anywhere on the page.
import widgets/shortcuts { Command }
import ./help
import ./player
import ./toolbar

pub type Action = play | previous_bar | next_bar | surprise | undo | redo | help

pub const all: List<Command<Action>> = [
  Command { id: Action.play, label: "Play or stop", keys: "space" },
  Command { id: Action.previous_bar, label: "Previous bar", keys: "[" },
  Command { id: Action.next_bar, label: "Next bar", keys: "]" },
  Command { id: Action.surprise, label: "Surprise me", keys: "shift+s" },
  Command { id: Action.undo, label: "Undo", keys: "mod+z" },
  Command { id: Action.redo, label: "Redo", keys: "mod+shift+z" },
  Command { id: Action.help, label: "How it works", keys: "?" },
]

var listener = shortcuts.Listener()

pub fn press(event: KeyEvent) {
  chosen = @listener.press(event, all) else return
  match chosen {
    :play => if not event.repeat { player.toggle() }
    :previous_bar => player.skip(-1)
    :next_bar => player.skip(1)
    :surprise => toolbar.surprise_me()
    :undo => toolbar.step(:undo)
    :redo => toolbar.step(:redo)
    :help => help.open()
  }
}
