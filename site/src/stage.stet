// The lanes, stacked like the floors of a house.
import ./bar { walk }
import ./groove { Drum, steps_per_bar }
import ./lane { Brass, Lane }
import ./layout { Layout, wide }
import ./studio

pub view Stage() {
  <section class="stage" aria-label="Lanes">
    <Brass/>
    <Ruler layout={wide}/>
    for drum in Drum.all {
      <div class="storey {drum.name}">
        <header><h2>{drum.label}</h2></header>
        <Lane
          drum={drum}
          walk={walk(studio.groove, studio.forecast.start_of(0), drum)}
          layout={wide}
        />
      </div>
    }
  </section>
}

// Counts the steps as a drummer would: "1 e & a 2 e & a".
view Ruler(layout: Layout) {
  <svg class="ruler" viewBox="0 0 {layout.width()} 20" aria-hidden="true">
    for step in 0..steps_per_bar {
      <text class.downbeat={step % 4 == 0} x={layout.center(step)} y="14">
        match step % 4 {
          0 => "{step / 4 + 1}"
          1 => "e"
          2 => "&"
          else => "a"
        }
      </text>
    }
  </svg>
}
