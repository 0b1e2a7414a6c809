// Renders a song as a WAV file.
import ./forecast {
  Forecast, is_in_turn, keeps_turns, played_in, plays_the_same_for_ever, start_alike,
  turns_come_round,
}
import ./room { Drum, Step, steps_per_bar }
import ./route { Route }
import ./song { Song }
import ./synth { sample_rate, samples_in }

// At the slowest tempo, this is over four minutes and 23 MB.
pub const max_bars = 64

// The bars to record. If they're a whole loop, the file can be played round and round.
pub data Excerpt { first: Size, count: Size, is_loop: Bool }

spec fn starts_round(route: Route, bar: Int) -> Bool {
  bar % route.lap() == 0 and bar % route.turn_cycle() == 0
}

pub fn Excerpt.of(forecast: Forecast) -> Excerpt {
  // A file starts both a lap and the turns, and has only whole laps.
  claim starts_round(forecast.route, result.first) and result.count % forecast.route.lap() == 0

  claim result.is_loop == (forecast.repeat() is some(found) and found.length <= 64)
  claim if result.is_loop {
    forecast.repeat() is some(found)
      and result.count == found.length
      and found.lead_in <= result.first
      and every bar in found.lead_in..result.first { not starts_round(forecast.route, bar) }
  } else {
    result.first == 0 and result.count <= 64 < result.count + forecast.route.lap()
  }

  // A file that's called a loop ends with just the charge that it began with.
  claim if result.is_loop {
    start_alike(forecast.route, result.first + result.count, result.first)
  }

  (lap, turn_cycle) = (forecast.route.lap(), forecast.route.turn_cycle())
  if forecast.repeat() is some(found) and found.length <= max_bars {
    // Four laps always bring the turns round, so the search ends by then.
    spec latest = found.lead_in.ceil_div(4 * lap) * 4 * lap
    var first = found.lead_in
    while first % lap != 0 or first % turn_cycle != 0 {
      invariant found.lead_in <= first <= latest

      // No earlier bar of the loop would do.
      invariant every bar in found.lead_in..first { not starts_round(forecast.route, bar) }

      first += 1
    }

    proof plays_the_same_for_ever(forecast, first, first + found.length)
    Excerpt { first, count: found.length, is_loop: true }
  } else {
    Excerpt { first: 0, count: max_bars / lap * lap, is_loop: false }
  }
}

// A download has each knob's hits only in its turn, counting from the file's own first bar.
pub proof fn keeps_turns_in_file(forecast: Forecast, bar: Size, drum: Drum, step: Step) {
  claim if played_in(forecast.route, bar).tile(drum, step).knob is some(knob)
      and forecast.walks_in(bar)[Int(drum)].steps[step].sparked > 0
      and bar >= Excerpt.of(forecast).first {
    is_in_turn(knob.turn, bar - Excerpt.of(forecast).first + 1)
  }

  keeps_turns(forecast, bar, drum, step)
  first = Excerpt.of(forecast).first
  if bar >= first { turns_come_round(forecast.route, bar - first, bar) }
}

pub fn wav(song: Song, excerpt: Excerpt, drums: [Drum]) -> List<u8> {
  samples = mix(song, excerpt, drums)
  var file = header(2 * samples.size)
  for sample in samples {
    level = (synth.limit(F64(sample)) * 32_767.0).to_int_clamped(-32_767, 32_767)
    file.put_le16(u16.wrap(level))
  }

  file
}

fn mix(song: Song, excerpt: Excerpt, drums: [Drum]) -> List<F32> {
  forecast = Forecast(song.route)
  length = samples_in(F64(excerpt.count) * song.bar_seconds())
  var track = List.filled(length, F32(0.0)), time = 0.0, hits = Map<(Drum, Int), List<F32>>()
  for bar in excerpt.first..excerpt.first + excerpt.count {
    walks = forecast.walks_in(bar)
    for step in 0..steps_per_bar {
      for drum in drums {
        gap = walks[Int(drum)].steps[step].sparked
        if gap == 0 { continue }
        if not hits.has((drum, gap)) { hits[(drum, gap)] = synth.hit(drum, gap) }
        add_sound(edit track, samples_in(time), hits[(drum, gap)], wraps: excerpt.is_loop)
      }

      time += song.step_seconds(step)
    }
  }

  track
}

// In a loop, sound that rings past the end comes round to the start, so the join can't be heard.
fn add_sound(edit track: List<F32>, start: Int, sound: [F32], wraps: Bool = false) {
  if not wraps { track.grow_by(max(0, start + sound.size - track.size), 0.0) }
  length = track.size
  for offset, sample in sound { track[(start + offset) % length] += sample }
}

fn header(data_bytes: Int) -> List<u8> {
  var bytes = List<u8>()
  bytes.extend("RIFF")
  bytes.put_le32(u32(36 + data_bytes))
  bytes.extend("WAVEfmt ")
  bytes.put_le32(16)  // The size of the format's fields
  bytes.put_le16(1)   // Plain samples
  bytes.put_le16(1)   // One channel
  bytes.put_le32(sample_rate)
  bytes.put_le32(2 * sample_rate)  // Bytes a second
  bytes.put_le16(2)                // Bytes a sample
  bytes.put_le16(16)               // Bits a sample
  bytes.extend("data")
  bytes.put_le32(u32(data_bytes))
  bytes
}
