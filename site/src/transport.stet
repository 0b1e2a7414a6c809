// The controls for playing.
import icons { Icon }
import ./player
import ./presses
import ./song { max_swing, max_tempo, min_tempo }
import ./studio

pub view Transport() {
  <div class="transport">
    <button class="primary play" on.click={player.toggle()}>
      if player.is_playing {
        <Icon name={icons.square}/>
        "Stop"
      } else {
        <Icon name={icons.play}/>
        "Play"
      }
    </button>
    <Slider
      label="Tempo"
      unit=" bpm"
      amount={studio.song.tempo}
      low={min_tempo}
      high={max_tempo}
      on.slide={studio.draft(song => song.tempo = value)}
    />
    <Slider
      label="Swing"
      unit="%"
      amount={studio.song.swing}
      low={0}
      high={max_swing}
      on.slide={studio.draft(song => song.swing = value)}
    />
  </div>
}

view Slider(label: Str, unit: Str, amount: Int, low: Int, high: Int, on.slide: Int) {
  <label>
    <span>"{label} " <b>"{amount}{unit}"</b></span>
    <input
      type="range"
      aria-label={label}
      min={low}
      max={high}
      value={amount}
      on.input={if presses.may_slide(label) { on.slide(value) }}
      on.pointercancel={presses.cancel_slide(label, event)}
      on.touchend={presses.leave_slider(label)}
      on.touchcancel={presses.leave_slider(label)}
      on.change={studio.settle()}
    />
  </label>
}
