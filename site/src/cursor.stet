// The step that the keys and the inspector act on.
import ./room { Drum, Step, Tile, Turn, lane_count, max_pile, steps_per_bar }
import ./scene
import ./studio

const usual_gap = 8

// One drummer's step, in whichever bar is on show.
pub data StepInLane { drum: Drum, step: Step }

pub var selected: StepInLane? = none
var hovered: StepInLane? = none

pub live inspected: StepInLane? = if @hovered is some(at) { at } else { @selected }

pub fn select(drum: Drum, step: Step) {
  @selected = StepInLane { drum, step }
  @hovered = none
}

pub fn hover(at: StepInLane?) { @hovered = at }

// Moves to this lane, and stays on the same step.
pub fn enter(drum: Drum) { select(drum, @selected?.step else 0) }

// Moves to the next knob of the room, or with -1 to the previous one, going from lane to lane. A
// press on a knob would take it away, so this is how to reach one and leave it as it is.
pub fn seek_knob(direction: Int) {
  tile_count = lane_count * steps_per_bar
  from = @selected.map(at => Int(at.drum) * steps_per_bar + at.step) else min(0, -direction)
  for distance in 1..=tile_count {
    index = (from + direction * distance).floor_mod(tile_count)
    (drum, step) = (Drum.all[index / steps_per_bar], index % steps_per_bar)
    if scene.room.tile(drum, step).knob is not none {
      select(drum, step)
      return
    }
  }
}

pub fn press_key(drum: Drum, event: KeyEvent) {
  if event.ctrl or event.meta or event.alt { return }
  step = @selected?.step else 0
  match event.key {
    "ArrowLeft" => select(drum, max(step - 1, 0))
    "ArrowRight" => select(drum, min(step + 1, steps_per_bar - 1))
    else => {
      tile = after_key(scene.room.tile(drum, step), event) else return
      select(drum, step)
      studio.set_tile(scene.letter, drum, step, tile)
    }
  }

  event.prevent_default()
}

fn after_key(tile: Tile, event: KeyEvent) -> Tile? {
  if Turn.all.first_where(turn => turn.letter == event.key.upper_ascii()) is some(turn) {
    return tile.with_turn(turn)
  }

  match event.key {
    "ArrowUp" => if event.shift { tile.widened(1) } else { tile.thickened(1) }
    "ArrowDown" => if event.shift { tile.widened(-1) } else { tile.thickened(-1) }
    "Enter" => tile.with_gap(if tile.knob is none { usual_gap } else { none })
    else => Tile { ..tile, pile: (try event.key.parse_digits(10)).clamp(0, max_pile) }
  }
}
