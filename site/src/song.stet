// A route through some rooms, and the pace that it's played at. The page's own words call this a
// groove as well as a song, but the code always says song.
import ./room { Room, Step, steps_per_bar }
import ./route { Route }

pub const min_tempo = 60
pub const max_tempo = 180
pub const max_swing = 50

// Beats a minute. A beat is four steps.
pub type Tempo = Int where min_tempo <= it <= max_tempo

// How late every second step comes, as a percentage of a step.
pub type Swing = Int where 0 <= it <= max_swing

pub data Song { route: Route, tempo: Tempo, swing: Swing }

pub fn Song.bar_seconds(self) -> F64 { 4.0 * 60.0 / F64(@tempo) }

// The time from this step to the next.
pub fn Song.step_seconds(self, step: Step) -> F64 {
  percent = if step % 2 == 0 { 100 + @swing } else { 100 - @swing }
  @bar_seconds() / F64(steps_per_bar) * F64(percent) / 100.0
}

test "swing lends time from each second step to the one before it" {
  song = Song { route: Route(Room {}), tempo: 120, swing: 50 }
  expect song.step_seconds(0) == 0.1875 and song.step_seconds(1) == 0.0625
}
