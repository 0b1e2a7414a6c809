// Plays the song. Steps are sent to the speaker a little early, and shown when they're heard.
//
// The player keeps no charge of its own. It reads each bar from the forecast, so what's heard is
// what's drawn, even just after an edit.
import widgets/toasts
import ./groove { Drum, Step, steps_per_bar }
import ./speaker { Speaker, seconds_now }
import ./studio

// How many seconds early a step is sent. A pause in the page that's shorter than this isn't heard.
const lookahead = 0.15

pub data Place { bar: Size, step: Step }

// A step that has been sent to the speaker, with its time and length in seconds.
data Cue { place: Place, at: F64, length: F64 }

pub var is_playing = false
pub var muted = Set<Drum>()

// The step that's being heard, and how much of it has passed, from 0 to 1.
pub var step: Step? = none
pub var progress = 0.0

var current_bar: Size = 0
var upcoming = Place { bar: 0, step: 0 }
var cues = List<Cue>()

// The bar that the lanes show. An edit may have shortened the loop since it was chosen.
pub live shown_bar = studio.forecast.first_like(@current_bar)
pub live walks = studio.forecast.walks_in(@shown_bar)

live upcoming_bar = @upcoming.bar
live upcoming_walks = studio.forecast.walks_in(@upcoming_bar)

pub fn toggle() {
  @is_playing = not @is_playing
  go_to(@shown_bar)
}

// Shows this bar, and plays on from its start.
pub fn go_to(bar: Size) {
  @current_bar = studio.forecast.first_like(bar)
  @upcoming = Place { bar: @current_bar, step: 0 }
  @cues.clear()
  @step = none
}

pub fn skip(bars: Int) { go_to(max(0, @shown_bar + bars)) }

pub fn toggle_mute(drum: Drum) {
  if @muted.has(drum) { @muted.swap_remove(drum) } else { @muted.add(drum) }
}

task schedule {
  run while @is_playing

  if await Speaker.wake() is :unavailable {
    toasts.show("This browser won't play sound, so the drummers are miming.", kind: :warning)
  }

  var due = 0.0
  loop {
    // After a stall, the groove picks up where it was, and doesn't rush through what it missed.
    now = seconds_now()
    if due <= now { due = now + lookahead / 2.0 }
    while due < now + lookahead { due += cue_step(due) }
    @cues.retain(cue => cue.at + cue.length > now)
    await sleep(25ms)
  }
}

// Sends the upcoming step to the speaker, and returns its length.
fn cue_step(at: F64) -> F64 {
  place = copy @upcoming
  for drum in Drum.all {
    sparked = @upcoming_walks[Int(drum)].steps[place.step].sparked
    if sparked > 0 and not @muted.has(drum) { Speaker.play(drum, sparked, at) }
  }

  @upcoming = if place.step + 1 < steps_per_bar {
    Place { ..place, step: place.step + 1 }
  } else {
    Place { bar: studio.forecast.first_like(place.bar + 1), step: 0 }
  }

  length = studio.song.step_seconds(place.step)
  @cues.push(Cue { place, at, length })
  length
}

task follow {
  run while @is_playing

  loop {
    _ = await Window.next_frame()
    now = seconds_now()
    cue = @cues.last_where(cue => cue.at <= now) else continue
    @current_bar = cue.place.bar
    @step = cue.place.step
    @progress = min(1.0, (now - cue.at) / cue.length)
  }
}
