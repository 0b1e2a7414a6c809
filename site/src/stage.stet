// The lanes, stacked like the floors of a house.
import icons { Icon }
import ./charge { capacity }
import ./drummer { Drummer }
import ./furnishings { Brass }
import ./inspector { Inspector }
import ./lane { Lane }
import ./layout { Layout, narrow, wide }
import ./patch_bay { PatchBay }
import ./player
import ./room { Drum, steps_per_bar }
import ./scene

// This matches the query in stage.css.
const small_screen = "(max-width: 52rem)"

var is_small = Window.matches_media(small_screen)
live fitting_layout = if @is_small { narrow } else { wide }

task watch_size {
  loop {
    await Window.wait_for(["resize"])
    @is_small = Window.matches_media(small_screen)
  }
}

pub view Stage() {
  <section class="stage" aria-label="Lanes">
    <Brass/>
    <Ruler layout={@fitting_layout}/>
    for drum in Drum.all { <Storey drum={drum} layout={@fitting_layout}/> }
    <p class="bay-title">"Wires"</p>
    <div class="bay"><PatchBay/></div>
    <Inspector/>
  </section>
}

view Storey(drum: Drum, layout: Layout) {
  live walk = scene.walks[Int(drum)]
  live held = if scene.step is some(step) {
    @walk.steps[step].stored
  } else {
    @walk.total.carried_in
  }

  live is_muted = player.muted.has(drum)

  <div class="storey {drum.name}" class.silenced={@is_muted}>
    <header>
      <h2>{drum.label}</h2>
      <button
        class="ghost icon small"
        aria-label="Mute {drum.label}"
        aria-pressed={@is_muted}
        on.click={player.toggle_mute(drum)}
      >
        <Icon name={if @is_muted { icons.volume_x } else { icons.volume_2 }}/>
      </button>
      <div class="gauge"><div style.width="{@held * 100 / capacity}%"></div></div>
      <p class="held">"holds " <b>"{@held}"</b></p>
    </header>
    <div class="corridor">
      <Lane drum={drum} walk={@walk} layout={layout}/>
      <Drummer walk={@walk} charge={@held} layout={layout}/>
    </div>
  </div>
}

// Counts the steps as a drummer would: "1 e & a 2 e & a".
view Ruler(layout: Layout) {
  <svg class="ruler" viewBox="0 0 {layout.width()} 20" aria-hidden="true">
    <text class="room" x="2" y="14">"Room {scene.letter.label}"</text>
    for step in 0..steps_per_bar {
      <text class.downbeat={step % 4 == 0} x={layout.center(step)} y="14">
        match step % 4 {
          0 => "{step / 4 + 1}"
          1 => "e"
          2 => "&"
          else => "a"
        }
      </text>
    }
  </svg>
}
