// Tells the story of one step, and has buttons to set it exactly.
import icons { Icon }
import ./charge { Account }
import ./cursor { StepInLane }
import ./player
import ./room { Knob, Phase, Turn, max_gap, max_pile }
import ./scene
import ./studio

pub view Inspector() {
  <div class="dock">
    <div class="inspector">
      <Arrows/>
      if cursor.inspected is some(at) {
        <Details at={at}/>
      } else {
        <p class="hint">
          <b>"Drag along a floor"</b> " to paint carpet, since thicker pile gathers more charge. "
          <b>"Click a wall"</b>
          " to hang a doorknob. It sparks when the swell of charge reaches it."
        </p>
      }
    </div>
  </div>
}

view Arrows() {
  <div class="seek">
    <button
      class="icon small"
      aria-label="Previous knob"
      data-tip="Previous knob"
      on.click={cursor.seek_knob(-1)}
    >
      <Icon name={icons.chevron_left}/>
    </button>
    <button
      class="icon small"
      aria-label="Next knob"
      data-tip="Next knob"
      on.click={cursor.seek_knob(1)}
    >
      <Icon name={icons.chevron_right}/>
    </button>
  </div>
}

view Details(at: StepInLane) {
  live tile = scene.room.tile(at.drum, at.step)
  live account = scene.walks[Int(at.drum)].steps[at.step]

  <p
    class="story {at.drum.name}"
    aria-live={if player.is_playing { "off" } else { "polite" }}
    aria-atomic="true"
  >
    <b>"{at.drum.label}, step {at.step + 1}: "</b>
    {story(@account, @tile.knob, scene.phase)}
    if scene.idle_knobs[Int(at.drum)][at.step] { " This knob fires in none of the preview's bars." }
  </p>
  <Stepper
    label="Pile"
    amount={@tile.pile}
    most={max_pile}
    zero="0"
    on.nudge={studio.set_tile(scene.letter, at.drum, at.step, @tile.thickened(value))}
  />
  <Stepper
    label="Gap"
    amount={@tile.knob?.gap else 0}
    most={max_gap}
    zero="no knob"
    on.nudge={studio.set_tile(scene.letter, at.drum, at.step, @tile.widened(value))}
  />
  <Turns
    chosen={@tile.knob?.turn}
    on.choose={studio.set_tile(scene.letter, at.drum, at.step, @tile.with_turn(value))}
  />
}

fn story(account: Account, hung: Knob?, phase: Phase) -> Text {
  var text = "arrives with {account.carried_in}, gathers {account.gathered}"
  if account.sparked > 0 {
    text += ", sparks {account.sparked}"
  } else if hung is some(knob) and knob.is_locked(phase) {
    text += ", finds the knob locked"
  } else if hung is some(knob) {
    text += ", is {knob.gap - account.carried_in - account.gathered} short of the knob"
  }

  if account.wired_in > 0 { text += ", gets {account.wired_in} by wire" }
  if account.drained_by_wire() > 0 { text += ", has {account.drained_by_wire()} drained by wire" }
  if account.overflowed > 0 { text += ", spills {account.overflowed} over the limit" }
  if account.grounded > 0 { text += ", has {account.grounded} grounded" }
  "{text} and keeps {account.stored}."
}

view Stepper(label: Str, amount: Int, most: Int, zero: Str, on.nudge: Int) {
  <div class="stepper" role="group" aria-label={label}>
    <span>{label}</span>
    <button
      class="icon small"
      aria-label="{label} down"
      disabled={amount == 0}
      on.click={on.nudge(-1)}
    >
      <Icon name={icons.minus}/>
    </button>
    <strong>
      if amount == 0 { {zero} } else { "{amount}" }
    </strong>
    <button
      class="icon small"
      aria-label="{label} up"
      disabled={amount == most}
      on.click={on.nudge(1)}
    >
      <Icon name={icons.plus}/>
    </button>
  </div>
}

// These are buttons, since a drop-down's arrow keys would make a change of each turn on the way.
view Turns(chosen: Turn?, on.choose: Turn) {
  <div class="turns" role="group" aria-label="Turn">
    <span>"Turn"</span>
    <div class="segmented">
      for turn in Turn.all {
        <button
          class="small"
          aria-pressed={chosen == turn}
          data-tip="{turn.bars}. In a lane, press {turn.letter}."
          disabled={chosen is none}
          on.click={on.choose(turn)}
        >
          {turn.label}
        </button>
      }
    </div>
  </div>
}
