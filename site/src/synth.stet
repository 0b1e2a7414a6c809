// Makes each drum's sound from sine waves and noise. A spark across a wider gap is louder and rings
// longer. It also opens the hat, and plays a lower note on the tom and the bell.
import math { tau }
import random
import ./room { Drum, Gap, max_gap }

pub const sample_rate = 44_100

// The minor pentatonic scale going down from its root, in semitones. Any two of its notes agree.
const falling_scale = [0, 2, 5, 7, 9]

// A drum's loudest level, and how many seconds it rings across the narrowest and widest gaps.
data Voice { level: F64, shortest: F64, longest: F64 }

table voice(drum: Drum) -> Voice {
  :kick  => Voice { level: 0.72, shortest: 0.25, longest: 0.7 }
  :snare => Voice { level: 0.5, shortest: 0.1, longest: 0.38 }
  :hat   => Voice { level: 0.26, shortest: 0.06, longest: 0.8 }
  :tom   => Voice { level: 0.36, shortest: 0.25, longest: 0.7 }
  :bell  => Voice { level: 0.2, shortest: 0.6, longest: 1.8 }
}

// The samples of one hit.
pub fn hit(drum: Drum, gap: Gap) -> List<F32> {
  Voice { level, shortest, longest } = voice(drum)
  size = F64(gap) / F64(max_gap)
  count = samples_in(shortest + (longest - shortest) * size * size)
  pitch = pitch_of(drum, gap)

  var rng = random.new(gap), last_noise = 0.0, samples = List<F32>()
  for index in 0..count {
    time = F64(index) / F64(sample_rate)
    noise = rng.float() * 2.0 - 1.0

    // The difference between samples keeps only the treble.
    hiss = (noise - last_noise) / 2.0
    last_noise = noise

    // Every hit begins with the snap of the spark itself.
    snap = 0.25 * hiss * decay(time, 0.003)
    fade = envelope(F64(index) / F64(count))
    wave = timbre(drum, pitch, time, noise, hiss) + snap
    samples.push(F32(wave * fade * level * (0.3 + 0.7 * size.sqrt())))
  }

  samples
}

pub fn samples_in(seconds: F64) -> Int {
  (seconds * F64(sample_rate)).round().to_int() else panic("a time has to be finite")
}

// Rounds off the peaks where many hits land together, and leaves quieter sound as it is.
pub fn limit(sample: F64) -> F64 {
  knee = sample.clamp(-0.7, 0.7)
  knee + 0.29 * ((sample - knee) / 0.29).tanh()
}

fn pitch_of(drum: Drum, gap: Gap) -> F64 {
  match drum {
    :kick => 55.0
    :snare => 196.0
    :hat => 3_140.0
    :tom => note_below(220.0, (gap - 1) / 3)
    :bell => note_below(1_760.0, (gap - 1) * 2 / 3)
  }
}

fn note_below(root: F64, notes: Size) -> F64 {
  semitones = notes / 5 * 12 + falling_scale[notes % 5]
  root * 2.0.pow(F64(-semitones) / 12.0)
}

fn timbre(drum: Drum, pitch: F64, time: F64, noise: F64, hiss: F64) -> F64 {
  phase = tau * pitch * time
  match drum {
    :kick => (1.8 * drumhead(pitch, 2.6, 0.022, time)).tanh()
    :snare => 0.6 * drumhead(pitch, 0.6, 0.012, time) * decay(time, 0.07) + 0.4 * (noise + hiss)
    :hat => 0.8 * hiss + 0.25 * (phase * 2.76 + 1.4 * phase.sin() + (phase * 0.413).sin()).sin()
    :tom => drumhead(pitch, 0.55, 0.04, time) + 0.25 * (phase * 1.59).sin() * decay(time, 0.05)
    :bell => (phase + 1.6 * decay(time, 0.14) * (phase * 3.5).sin()).sin()
  }
}

// A struck skin starts `bend` times its pitch too high, and settles over about `settle` seconds.
fn drumhead(pitch: F64, bend: F64, settle: F64, time: F64) -> F64 {
  (tau * pitch * (time + bend * settle * (1.0 - decay(time, settle)))).sin()
}

fn decay(time: F64, lifetime: F64) -> F64 { (-time / lifetime).exp() }

// Falls from 1 to exactly 0, so that a hit doesn't end with a click.
fn envelope(progress: F64) -> F64 { (1.0 - progress) * decay(progress, 0.3) }
