import ./groove { Groove }
import ./presets { Preset }

// A bar is two seconds, and the bell rings on the last step of every second one.
fn lone_bell() -> Song {
  var groove = Groove {}
  groove.lay(:bell, "5000000000000000", [(15, 10)])
  Song { groove, tempo: 120, swing: 0 }
}

fn is_silent(samples: [F32]) -> Bool { samples.all(sample => sample == 0.0) }

test "a loop is recorded without its lead-in, and a long one is cut short" {
  expect Excerpt.of(Forecast(Preset.sock_hop.song().groove))
    == Excerpt { first: 1, count: 12, is_loop: true }
  var groove = lone_bell().groove
  groove.lay(:kick, "1000000000000000", [(0, 17)])
  expect Excerpt.of(Forecast(groove)) == Excerpt { first: 0, count: 32, is_loop: false }
}

test "a hit lands on its sample, and its tail comes round to the start of a loop" {
  track = mix(lone_bell(), Excerpt { first: 0, count: 2, is_loop: true }, Drum.all)
  bell = synth.hit(:bell, 10)
  expect track.size == 176_400
  expect track[170_888..] == bell[..5_512] and track[..bell.size - 5_512] == bell[5_512..]
  expect is_silent(track[bell.size - 5_512..170_888])
}

test "a recording that isn't a loop rings out at its end" {
  track = mix(lone_bell(), Excerpt { first: 1, count: 1, is_loop: false }, Drum.all)
  expect is_silent(track[..82_688]) and track[82_688..] == synth.hit(:bell, 10)[..]
}

test "a drum that's left out isn't heard" {
  expect is_silent(mix(lone_bell(), Excerpt { first: 0, count: 2, is_loop: true }, [:kick]))
}
