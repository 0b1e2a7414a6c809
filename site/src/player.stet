// Plays the song. Steps are sent to the speaker well ahead, and the playhead moves as they're
// heard. After an edit, the hits that it changes are taken back, and the rest sound on time.
//
// The player keeps no charge of its own. It reads each bar from the forecast, so what's heard is
// what's drawn, even just after an edit.
import widgets/toasts
import ./playhead
import ./room { Drum, Gap, Step, steps_per_bar }
import ./speaker { Speaker, seconds_now }
import ./studio

// How many seconds early a step is sent. A pause in the page that's shorter than this isn't heard.
const lookahead = 1.5

// A step that's due within this many seconds is too near to change.
const notice = 0.15

// A step of one of the song's bars, in all the lanes at once.
data StepInSong { bar: Size, step: Step }

data Hit { drum: Drum, gap: Gap, at: F64 }

// A step that has been sent to the speaker, with its time and length in seconds.
data Cue { plays: StepInSong, at: F64, length: F64 }

pub var is_playing = false
pub var muted = Set<Drum>()

var cues = List<Cue>()

// The hits that the speaker has yet to play. After a jump, the nearest of them have no cue.
var sent = List<Hit>()

// The step after the last cue, and its time.
var upcoming = StepInSong { bar: 0, step: 0 }
var due = 0.0

// The first of these changes only once a bar, so the second isn't worked out again at every step.
live bar_to_cue = @upcoming.bar
live walks_to_cue = studio.forecast.walks_in(@bar_to_cue)

pub fn toggle() {
  @is_playing = not @is_playing
  now = seconds_now()
  for hit in @sent {
    if hit.at > now { Speaker.cancel(hit.drum, hit.at) }
  }

  @sent.clear()
  @cues.clear()
  go_to(playhead.bar)
}

// Shows this bar, and plays on from its start.
pub fn go_to(bar: Size) {
  playhead.jump_to(bar)

  (now, is_under_way) = (seconds_now(), not @cues.is_empty())
  rewind_to(now + notice)
  @cues.clear()
  @upcoming = StepInSong { bar: playhead.bar, step: 0 }
  if is_under_way { cue_ahead(now) }
}

pub fn go_to_stop(stop: Size) { go_to(studio.route.first_bar(stop)) }

pub fn skip(bars: Int) { go_to(max(0, playhead.bar + bars)) }

pub fn toggle_mute(drum: Drum) {
  if @muted.has(drum) { @muted.swap_remove(drum) } else { @muted.add(drum) }
}

task schedule {
  run while @is_playing

  if await Speaker.wake() is :unavailable {
    toasts.show("This browser won't play sound, so the drummers are miming.", kind: :warning)
  } else {
    // The first beat is sent too near its time for its sounds to be made on the way.
    for first_step in 0..4 {
      for hit in hits_on(first_step, 0.0) { Speaker.prepare(hit.drum, hit.gap) }
    }
  }

  @due = 0.0
  loop {
    cue_ahead(seconds_now())
    await sleep(25ms)
  }
}

task follow_edits {
  restart on studio.song, @muted

  if @cues.is_empty() { return }
  now = seconds_now()
  rewind_to(now + notice)
  cue_ahead(now)
}

// Drops the cues from this time on, so that their steps are cued afresh.
fn rewind_to(time: F64) {
  first = @cues.find_where(cue => cue.at >= time) else return
  @upcoming = @cues[first].plays
  @due = @cues[first].at
  @cues.truncate(first)
}

// Cues steps up to the lookahead. Their hits take the place of any that were sent for that time.
fn cue_ahead(now: F64) {
  // After a stall, the song picks up where it was, and doesn't rush through what it missed.
  if @due <= now { @due = now + notice / 2.0 }
  @cues.retain(cue => cue.at + cue.length > now)

  from = @due
  replaced = @sent.filter(hit => hit.at >= from)
  @sent.retain(hit => now < hit.at < from)

  var wanted = List<Hit>()
  while @due < now + lookahead {
    wanted.extend(hits_on(@upcoming.step, @due))
    cue_upcoming()
  }

  for hit in replaced {
    if not wanted.has(hit) { Speaker.cancel(hit.drum, hit.at) }
  }

  for hit in wanted {
    if not replaced.has(hit) { Speaker.play(hit.drum, hit.gap, hit.at) }
  }

  @sent.extend(wanted)
}

// Adds the upcoming step's cue, and moves on to the step after it.
fn cue_upcoming() {
  cued = copy @upcoming
  length = studio.song.step_seconds(cued.step)
  @cues.push(Cue { plays: cued, at: @due, length })
  @due += length
  @upcoming = if cued.step + 1 < steps_per_bar {
    StepInSong { ..cued, step: cued.step + 1 }
  } else {
    StepInSong { bar: studio.forecast.first_like(cued.bar + 1), step: 0 }
  }
}

// What's to be heard on a step of the upcoming bar.
fn hits_on(cued_step: Step, at: F64) -> List<Hit> {
  var hits = List<Hit>()
  for drum in Drum.all {
    gap = @walks_to_cue[Int(drum)].steps[cued_step].sparked
    if gap > 0 and not @muted.has(drum) { hits.push(Hit { drum, gap, at }) }
  }

  hits
}

task move_playhead {
  run while @is_playing

  loop {
    _ = await Window.next_frame()
    now = seconds_now()
    cue = @cues.last_where(cue => cue.at <= now) else continue
    playhead.play_on_to(cue.plays.bar, cue.plays.step, min(1.0, (now - cue.at) / cue.length))
  }
}
