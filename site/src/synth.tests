fn peak(samples: [F32]) -> F64 { samples.map(sample => F64(sample).abs()).max() else 0.0 }

// Counts the times that the wave rises through zero, in a tenth of a second after it has settled.
fn measured_pitch(samples: [F32], from_seconds: F64) -> Int {
  from = samples_in(from_seconds)
  var rises = 0
  for at in from..from + sample_rate / 10 {
    if samples[at] < 0.0 and samples[at + 1] >= 0.0 { rises += 1 }
  }

  rises * 10
}

test "every hit can be heard, doesn't clip, and ends in silence" {
  samples = hit(each(Drum.all), each(1, 10, 20))
  expect 0.05 < peak(samples) < 1.0
  expect peak(samples[samples.size - 10..]) < 0.001
}

test "a wider gap is louder and longer" {
  drum = each(Drum.all)
  (narrow, wide) = (hit(drum, 3), hit(drum, 15))
  expect peak(wide) > peak(narrow) and wide.size > narrow.size
}

test "the tom and the bell fall in pitch as the gap widens" {
  expect measured_pitch(hit(:tom, 1), 0.15) == 220
  expect measured_pitch(hit(:tom, 16), 0.2) == 110

  // At exactly half a second, a rise would fall on the edge of the count.
  expect measured_pitch(hit(:bell, 9), 0.5003) == 880
  expect measured_pitch(hit(:bell, 16), 0.5003) == 440
}

expect limit(0.5) == 0.5 and 0.98 < limit(4.0) < 1.0 and limit(-4.0) == -limit(4.0)

test "the limiter has no jumps, and never makes a louder sound quieter" {
  for hundredths in -400..400 {
    rise = limit(F64(hundredths + 1) / 100.0) - limit(F64(hundredths) / 100.0)
    expect 0.0 <= rise < 0.0101
  }
}
