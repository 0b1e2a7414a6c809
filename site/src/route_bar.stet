// The route's stops, and the controls that change them.
import icons { Icon }
import widgets/toasts
import ./furnishings { EarthIcon }
import ./icon_button { IconButton }
import ./player
import ./playhead
import ./route { Edit, Stop, max_stop_bars }
import ./scene
import ./studio

live present = studio.route.locate(playhead.bar)

fn edit_at(at: Size, change: Edit) {
  var changed = copy studio.route
  stop = changed.apply(at, change) catch refusal {
    toasts.show(refusal.reason, kind: :warning)
    return
  }

  if studio.set_route(changed) { player.go_to_stop(stop) }
}

pub view RouteBar() {
  <section class="route" aria-label="Route">
    <div class="stops">
      <h2>"Route"</h2>
      <ol tabindex="-1">
        for index, stop in studio.route.stops key index {
          <li><StopButton index={index} stop={stop}/></li>
        }
      </ol>
    </div>
    <div class="controls">
      <button class="small" on.click={edit_at(@present.stop, :new_room(scene.letter))}>
        "New room"
      </button>
      <button class="small" on.click={edit_at(@present.stop, :visit_again(scene.letter))}>
        "Visit again"
      </button>
    </div>
    <StopControls index={playhead.picked_stop} stop={studio.route.stops[playhead.picked_stop]}/>
  </section>
}

view StopButton(index: Size, stop: Stop) {
  live is_present = @present.stop == index
  live length = if @is_present {
    "{@present.bar + 1} of {stop.bars}"
  } else {
    stop.bars.with_noun("bar", "bars")
  }

  live grounding = if stop.is_grounded { ", grounded" } else { "" }

  <button
    class="plain stop"
    class.picked={playhead.picked_stop == index}
    aria-label="Stop {index + 1}: room {stop.letter.label}, {if @is_present { "bar " } else { "" }}{@length}{@grounding}"
    aria-current={@is_present}
    on.click={player.go_to_stop(index)}
  >
    <b>
      {stop.letter.label}
      if stop.is_grounded { <EarthIcon/> }
    </b>
    " "
    <small>{@length}</small>
    if @is_present {
      <span class="progress" style.width="{100 * (@present.bar + 1) / stop.bars}%"></span>
    }
  </button>
}

view StopControls(index: Size, stop: Stop) {
  <div class="controls picked-stop" role="group" aria-labelledby="picked-stop">
    <span id="picked-stop">"Stop {index + 1} · " <b>{stop.letter.label}</b></span>
    <select
      aria-label="Bars at this stop"
      value={stop.bars}
      on.change={edit_at(index, :set_bars(value))}
    >
      for bars in 1..=max_stop_bars {
        <option value="{bars}">{bars.with_noun("bar", "bars")}</option>
      }
    </select>
    <button
      class="small grounding"
      aria-label="Grounded"
      aria-pressed={stop.is_grounded}
      data-tip="Drain every drummer as this stop ends"
      on.click={edit_at(index, :set_grounded(not stop.is_grounded))}
    >
      <EarthIcon/>
      <span>
        if stop.is_grounded { "Grounded" } else { "Not grounded" }
      </span>
      <small>
        if stop.is_grounded { "on" } else { "off" }
      </small>
    </button>
    <IconButton label="Move earlier" on.click={edit_at(index, :move_earlier)}>
      <Icon name={icons.arrow_left}/>
    </IconButton>
    <IconButton label="Move later" on.click={edit_at(index, :move_later)}>
      <Icon name={icons.arrow_right}/>
    </IconButton>
    <IconButton label="Remove this stop" on.click={edit_at(index, :remove)}>
      <Icon name={icons.trash_2}/>
    </IconButton>
  </div>
}
