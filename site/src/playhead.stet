// Where the music has got to, or where Play would start. The player moves it.
import ./room { Step }
import ./scene
import ./studio

// The number that its bar had on arrival. An edit may have shortened the loop since.
var arrived_at: Size = 0

// Where it last jumped to. Playing on doesn't change this.
var jumped_to: Size = 0

pub live bar = studio.forecast.first_like(@arrived_at)

// The step that's being heard, and how much of it has passed, from 0 to 1.
pub var step: Step? = none
pub var progress = 0.0

// The stop that the route's controls act on. It doesn't follow the playing, or it could change
// under a finger that's on its way to Remove.
pub live picked_stop = studio.route.locate(@jumped_to).stop

pub fn jump_to(bar: Size) {
  @jumped_to = studio.forecast.first_like(bar)
  arrive_at(@jumped_to)
  @step = none
}

pub fn play_on_to(bar: Size, step: Step, progress: F64) {
  arrive_at(bar)
  @step = step
  @progress = progress
}

fn arrive_at(bar: Size) {
  scene.remember_bar()
  @arrived_at = bar
}
