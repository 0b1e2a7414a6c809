// Plays hits through Web Audio. It's a port, so that tests can listen in.
import browser
import ./room { Drum, Gap }
import ./synth

pub port Speaker {
  // A browser allows this only after a click or a key press.
  wake() within 2s -> ready | unavailable

  // Makes a hit's sound, which would otherwise be made when it's first sent.
  prepare(drum: Drum, gap: Gap)

  // `at` is a time by `seconds_now`.
  play(drum: Drum, gap: Gap, at: F64)

  // Takes back a hit that hasn't begun.
  cancel(drum: Drum, at: F64)
}

// A wave shaper takes levels up to 1, so the mix is turned down by this much on its way in.
const headroom = 4.0

// The audio clock moves in jumps, so only a difference of more than this many seconds is drift.
const max_drift = 0.05

data Output { context: AudioContext, input: GainNode }

// A hit that Web Audio has been given.
data Pending { drum: Drum, at: F64, source: AudioBufferSourceNode }

var output: Output? = none
var buffers = Map<(Drum, Int), AudioBuffer>()
var pending = List<Pending>()

// How far the audio clock is ahead of `seconds_now`. It's fixed from when that clock starts until
// the next wake, so that the hits stay evenly spaced.
var clock_offset: F64? = none

// How much the audio clock has gained on the page's.
var drift = 0.0

// The page's clock, kept in step with the audio clock. That stands still while the sound is
// suspended, so this does too, or hits would pile up and then all sound at once.
pub fn seconds_now() -> F64 {
  now = F64(Clock.monotonic_micros()) / 1_000_000.0 + @drift
  context = @output?.context else return now
  is_running = context.state == :running
  if @clock_offset is none and is_running { @clock_offset = context.current_time - now }
  offset = @clock_offset else return now

  gained = context.current_time - offset - now
  if is_running and gained.abs() <= max_drift { return now }
  @drift += gained
  now + gained
}

pub data WebAudio {}

pub WebAudio is Speaker {
  fn wake(self) -> Speaker.wake { await wake_output() }
  fn prepare(self, drum: Drum, gap: Gap) { _ = buffer_for(drum, gap) }
  fn play(self, drum: Drum, gap: Gap, at: F64) { start_hit(drum, gap, at) }
  fn cancel(self, drum: Drum, at: F64) { cancel_hit(drum, at) }
}

fn wake_output() -> Speaker.wake {
  if @output is none and window.supports("AudioContext") { @output = connect() }
  context = @output?.context else return :unavailable
  @clock_offset = none
  await context.resume() catch _ { return :unavailable }
  :ready
}

fn start_hit(drum: Drum, gap: Gap, at: F64) {
  Output { context, input } = @output else return
  offset = @clock_offset else return
  source = AudioBufferSourceNode(context, buffer: buffer_for(drum, gap))
  source.connect(input)

  // A hit that starts between two samples is interpolated, which dulls its treble. Times often
  // fall right on a sample or halfway between two, so the rounding mustn't turn at either.
  first_sample = ((at + offset) * context.sample_rate + 0.001).floor()
  source.start(max(0.0, first_sample / context.sample_rate))

  now = seconds_now()
  @pending.retain(hit => hit.at > now)
  @pending.push(Pending { drum, at, source })
}

fn cancel_hit(drum: Drum, at: F64) {
  index = @pending.find_where(hit => hit.drum == drum and hit.at == at) else return
  @pending.remove(index).source.stop()
}

fn connect() -> Output {
  // At the sound card's own rate, each hit would be interpolated, which dulls its treble.
  context = AudioContext(sample_rate: synth.sample_rate)
  input = GainNode(context, gain: 1.0 / headroom)
  curve = List.filled_by(2_001, index => synth.limit(F64(index - 1_000) / 1_000.0 * headroom))
  limiter = WaveShaperNode(context, curve: curve)
  input.connect(limiter)
  limiter.connect(context.destination)
  Output { context, input }
}

fn buffer_for(drum: Drum, gap: Gap) -> AudioBuffer {
  if @buffers.get((drum, gap)) is some(buffer) { return buffer }
  samples = synth.hit(drum, gap)
  buffer = AudioBuffer(length: samples.size, sample_rate: synth.sample_rate)
  buffer.copy_to_channel(samples, 0)
  @buffers[(drum, gap)] = buffer
  buffer
}
