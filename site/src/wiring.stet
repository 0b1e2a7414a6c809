// The list of wires, in which each reads as a sentence that can be changed.
import icons { Icon }
import ./room { Drum, Effect, Wire, max_wire_amount, max_wires }
import ./scene
import ./steady

fn add_wire() { steady.change_wires(room => room.connect(:kick, :snare)) }

fn set_wire(index: Int, wire: Wire) { steady.change_wires(room => room.wires[index] = wire) }

fn cut_wire(index: Int) {
  steady.change_wires(room => { _ = room.wires.remove(index) })
}

pub view Wiring() {
  live wires = scene.room.wires

  <section class="card wiring" aria-label="Wires" tabindex="-1">
    <header>
      <hgroup>
        <h2>"Wires in room {scene.letter.label}"</h2>
        <p>"One lane's spark can charge or drain another. You can have up to {max_wires}."</p>
      </hgroup>
      <button class="small" disabled={@wires.size == max_wires} on.click={add_wire()}>
        <Icon name={icons.plus}/>
        "Add a wire"
      </button>
    </header>
    if @wires.is_empty() {
      <p class="muted">
        "There are none yet. Add one, and the drummers will listen to each other."
      </p>
    }
    // The rows start over in each room, so that a list which was opened in one can't change
    // another.
    <ul key={scene.letter}>
      for index, wire in @wires key index { <WireRow index={index} wire={wire}/> }
    </ul>
  </section>
}

view WireRow(index: Int, wire: Wire) {
  live name = "Wire {index + 1}"

  fn rewire(changed: Wire) { set_wire(index, changed) }

  <li class="{wire.effect.name}">
    <DrumSelect label="{@name} from" drum={wire.from} on.pick={rewire(wire.leading_from(value))}/>
    <select
      class="effect"
      aria-label="{@name} effect"
      value={wire.effect}
      on.change={rewire(Wire { ..wire, effect: value })}
    >
      for effect in Effect.all { <option value={effect.name}>{effect.name}</option> }
    </select>
    <DrumSelect label="{@name} to" drum={wire.to} on.pick={rewire(wire.leading_to(value))}/>
    <select
      aria-label="{@name} amount"
      value={wire.amount}
      on.change={rewire(Wire { ..wire, amount: value })}
    >
      for amount in 1..=max_wire_amount { <option value="{amount}">"by {amount}"</option> }
    </select>
    <button
      class="ghost icon small"
      aria-label="Cut wire {index + 1}"
      data-tip="Cut this wire"
      on.click={cut_wire(index)}
    >
      <Icon name={icons.scissors}/>
    </button>
  </li>
}

view DrumSelect(label: Str, drum: Drum, on.pick: Drum) {
  <select class="drum {drum.name}" aria-label={label} value={drum} on.change={on.pick(value)}>
    for choice in Drum.all { <option value={choice.name}>{choice.label}</option> }
  </select>
}
