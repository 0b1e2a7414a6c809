// The step that the keys and the inspector act on.
import ./groove { Drum, Step, Tile, Turn, max_pile, steps_per_bar }
import ./player
import ./studio

const usual_gap = 8

pub data Spot { drum: Drum, step: Step }

pub var selected: Spot? = none
var hovered: Spot? = none

pub live inspected: Spot? = if @hovered is some(spot) { spot } else { @selected }

pub fn select(drum: Drum, step: Step) {
  @selected = Spot { drum, step }
  @hovered = none
}

pub fn hover(spot: Spot?) { @hovered = spot }

// Moves to this lane, and stays on the same step.
pub fn enter(drum: Drum) { select(drum, @selected?.step else 0) }

pub fn press_key(drum: Drum, event: KeyEvent) {
  if event.ctrl or event.meta or event.alt { return }
  step = @selected?.step else 0
  match event.key {
    "ArrowLeft" => select(drum, max(step - 1, 0))
    "ArrowRight" => select(drum, min(step + 1, steps_per_bar - 1))
    else => {
      tile = after_key(player.groove.tile(drum, step), event) else return
      select(drum, step)
      studio.set_tile(player.room, drum, step, tile)
    }
  }

  event.prevent_default()
}

fn after_key(tile: Tile, event: KeyEvent) -> Tile? {
  if Turn.all.first_where(turn => turn.letter == event.key.upper_ascii()) is some(turn) {
    return tile.with_turn(turn)
  }

  match event.key {
    "ArrowUp" => if event.shift { tile.widened(1) } else { tile.thickened(1) }
    "ArrowDown" => if event.shift { tile.widened(-1) } else { tile.thickened(-1) }
    "Enter" => tile.with_gap(if tile.knob is none { usual_gap } else { none })
    else => Tile { ..tile, pile: (try event.key.parse_digits(10)).clamp(0, max_pile) }
  }
}
