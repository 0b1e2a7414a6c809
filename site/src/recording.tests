import codec
import sha256 { sha256 }
import ./helpers { hang, lone_kick, old_big_drop, old_sock_hop, route_of, save_and_spend }
import ./presets { Preset }
import ./room { Room, Turn, Wire }
import ./song_code

// A bar is two seconds, and the bell rings on the last step of every second one.
fn lone_bell() -> Song {
  var room = Room {}
  room.lay(:bell, "5000000000000000", [(15, 10)])
  Song { route: Route(room), tempo: 120, swing: 0 }
}

fn is_silent(samples: [F32]) -> Bool { samples.all(sample => sample == 0.0) }

test "a loop is recorded without its lead-in, and a long one is cut short" {
  expect Excerpt.of(Forecast(Preset.sock_hop.song().route))
    == Excerpt { first: 1, count: 12, is_loop: true }
  var room = copy lone_bell().route.room(:a)
  room.lay(:kick, "1000000000000000", [(0, 17)])
  room.lay(:hat, "1000000000000000", [(0, 3)])
  expect Excerpt.of(Forecast(Route(room))) == Excerpt { first: 0, count: 64, is_loop: false }
}

test "a loop of 64 bars is recorded whole, and one of 65 isn't" {
  // The kick sparks in every 16th bar, and it takes four of its sparks to pay for the snare's.
  var room = Room { wires: [Wire { from: :kick, to: :snare, effect: :charges, amount: 1 }] }
  room.lay(:kick, "1000000000000000", [(0, 16)])
  room.lay(:snare, "0000000000000000", [(1, 4)])
  expect Excerpt.of(Forecast(Route(copy room))) == Excerpt { first: 0, count: 64, is_loop: true }

  room.set_gap(:kick, 0, 13)
  room.set_gap(:snare, 1, 5)
  expect Excerpt.of(Forecast(Route(room))) == Excerpt { first: 0, count: 64, is_loop: false }
}

test "a loop is recorded from the start of a lap, and a long one in whole laps" {
  (stop, excerpt) = each(
    ("A8", Excerpt { first: 8, count: 24, is_loop: true }),
    ("A16", Excerpt { first: 16, count: 48, is_loop: true }),
    ("A7", Excerpt { first: 0, count: 63, is_loop: false }),
    ("A4!", Excerpt { first: 0, count: 4, is_loop: true }),
  )
  expect Excerpt.of(Forecast(route_of(stop, [Preset.sock_hop.song().route.room(:a)]))) == excerpt
  expect Excerpt.of(Forecast(save_and_spend("A2 B1")))
    == Excerpt { first: 3, count: 3, is_loop: true }
}

test "a hit lands on its sample, and its tail comes round to the start of a loop" {
  track = mix(lone_bell(), Excerpt { first: 0, count: 2, is_loop: true }, Drum.all)
  bell = synth.hit(:bell, 10)
  expect track.size == 176_400
  expect track[170_888..] == bell[..5_512] and track[..bell.size - 5_512] == bell[5_512..]
  expect is_silent(track[bell.size - 5_512..170_888])
}

test "a recording that isn't a loop rings out at its end" {
  track = mix(lone_bell(), Excerpt { first: 1, count: 1, is_loop: false }, Drum.all)
  expect is_silent(track[..82_688]) and track[82_688..] == synth.hit(:bell, 10)[..]
}

test "a drum that's left out isn't heard" {
  expect is_silent(mix(lone_bell(), Excerpt { first: 0, count: 2, is_loop: true }, [:kick]))
}

// A file's samples, each from -32,768 to 32,767.
fn levels_in(file: [u8]) -> List<Int> {
  file[44..].chunks(2).map(pair => Int(i16.wrap(Int(pair[0]) + 256 * Int(pair[1]))))
}

const one_bar = Excerpt { first: 0, count: 1, is_loop: true }

// At 100 beats a minute, a step is 6,615 samples.
test "swing delays every second step in the file, and leaves the bar as long as it was" {
  (swing, delay) = each((0, 0), (20, 1_323), (40, 2_646))
  var room = Room {}
  room.lay(:hat, "1110000000000001", [(0, 1), (1, 1), (2, 1), (15, 1)])
  levels = levels_in(wav(Song { route: Route(room), tempo: 100, swing }, one_bar, Drum.all))

  var expected = List.filled(16 * 6_615, 0.0)
  for start in [0, 6_615 + delay, 2 * 6_615, 15 * 6_615 + delay] {
    for offset, sample in synth.hit(:hat, 1) { expected[start + offset] = F64(sample) * 32_767.0 }
  }

  expect levels.size == expected.size
  for at, level in levels { expect (F64(level) - expected[at]).abs() < 1.0 }
}

test "hits that land together are added up, and their peaks are rounded off and not clipped" {
  var room = Room {}
  for drum in Drum.all { room.lay(drum, "8000000000000000", [(0, 8)]) }
  levels = levels_in(wav(Song { route: Route(room), tempo: 120, swing: 0 }, one_bar, Drum.all))
  hits = Drum.all.map(drum => synth.hit(drum, 8))
  sums = List.filled_by(4_000, at => hits.sum(hit => F64(hit[at])))

  expect sums.any(sum => sum > 1.0) and sums.any(sum => sum < -1.0)
  expect levels.all(level => level.abs() < 32_500)
  for at, sum in sums {
    expect (F64(levels[at]) - synth.limit(sum) * 32_767.0).abs() < 1.1
  }
}

test "the header says 16-bit mono at 44,100 samples a second, and how long the file is" {
  file = wav(lone_bell(), one_bar, Drum.all)
  expect file.size == 44 + 176_400
  expect file.starts_with("RIFF") and file.le32(4) == 176_436
  expect file[8..].starts_with("WAVEfmt ") and file.le32(16) == 16
  expect file.le16(20) == 1 and file.le16(22) == 1
  expect file.le32(24) == 44_100 and file.le32(28) == 88_200
  expect file.le16(32) == 2 and file.le16(34) == 16
  expect file[36..].starts_with("data") and file.le32(40) == 176_400
}

// A bar is 88,200 samples, and its fifth step is a quarter of that in.
test "each bar of a file is played in its own room" {
  song = Song { route: save_and_spend("A2 B1"), tempo: 120, swing: 0 }
  track = mix(song, Excerpt.of(Forecast(song.route)), Drum.all)
  var expected = List.filled(3 * 88_200, F32(0.0))
  for start in [176_400, 176_400 + 22_050] {
    for offset, sample in synth.hit(:kick, 10) { expected[start + offset] += sample }
  }

  expect track == expected
}

test "a file follows the turns, even after a lead-in" {
  var wired = lone_kick(:even_bars)
  wired.connect(:kick, :snare)
  wired.set_gap(:snare, 4, 3)
  (route, first, hits): (Route, Int, List<(Drum, Int, Int)>) = each(
    (
      route_of("A4!", [wired]),
      0,
      [(Drum.kick, 4, 16), (Drum.snare, 3, 20), (Drum.kick, 4, 48), (Drum.snare, 3, 52)],
    ),
    (route_of("A1", [lone_kick(:last_of_four)]), 8, [(Drum.kick, 4, 48)]),
  )
  excerpt = Excerpt.of(Forecast(copy route))
  expect excerpt == Excerpt { first, count: 4, is_loop: true }

  // At 100 beats a minute, a step is 6,615 samples.
  var expected = List.filled(64 * 6_615, F32(0.0))
  for (drum, gap, step) in hits {
    for offset, sample in synth.hit(drum, gap) { expected[step * 6_615 + offset] += sample }
  }

  expect mix(Song { route, tempo: 100, swing: 0 }, excerpt, Drum.all) == expected
}

// The bars of a song's download, counted from 1, in which a drum is hit on this step.
fn bars_with_hit(route: Route, drum: Drum, step: Int) -> List<Int> {
  // At 100 beats a minute, a step is 6,615 samples.
  excerpt = Excerpt.of(Forecast(copy route))
  track = mix(Song { route, tempo: 100, swing: 0 }, excerpt, [drum])
  List.filled_by(excerpt.count, bar => bar + 1).filter(bar => {
    start = ((bar - 1) * 16 + step) * 6_615
    track[start..start + 500].any(sample => sample > 0.3)
  })
}

test "a fill is in its own bar of the file" {
  (stop, turn, first, count, bars): (Str, Turn, Int, Int, List<Int>) = each(
    ("A1", Turn.last_of_four, 9, 4, [4]),
    ("A3", Turn.last_of_four, 13, 12, [4, 8, 12]),
    ("A1", Turn.even_bars, 13, 2, [2]),
    ("A4", Turn.last_of_four, 9, 4, [4]),
  )
  route = route_of(stop, [lone_kick(turn)])
  expect Excerpt.of(Forecast(copy route)) == Excerpt { first: first - 1, count, is_loop: true }
  expect bars_with_hit(route, :kick, 0) == bars
}

test "Sock hop with a fill is recorded from its bar 5, and has the fill in every fourth bar" {
  var room = copy Preset.sock_hop.song().route.room(:a)
  hang(edit room, :kick, 15, 20, :last_of_four)
  expect Excerpt.of(Forecast(Route(copy room))) == Excerpt { first: 4, count: 12, is_loop: true }
  expect bars_with_hit(Route(room), :kick, 15) == [4, 8, 12]
}

test "a loop that's too long is recorded from bar 1, and still has its fill in every fourth bar" {
  set_time_limit(120s)

  var room = copy Preset.sock_hop.song().route.room(:a)
  hang(edit room, :kick, 15, 20, :last_of_four)
  route = route_of("A7", [room])
  expect Excerpt.of(Forecast(copy route)) == Excerpt { first: 0, count: 63, is_loop: false }
  expect bars_with_hit(route, :kick, 15) == List.filled_by(15, fill => 4 * (fill + 1))
}

// These are the hashes of the files that the program made before knobs had turns.
test "an old link's download is as it was, byte for byte" {
  (code, hash) = each(
    (old_sock_hop, "8800fab862010bec37bcfeeb96a80194449badf08d5cdea0b943be16cf9fb948"),
    (old_big_drop, "d87cc11e6414f4b952bd039f1f0c8172ba6d27bc03d1b3eee5cf42ade240704d"),
  )
  song = song_code.decode(code) else panic("an old link was refused")
  expect codec.hex(sha256(wav(song, Excerpt.of(Forecast(song.route)), Drum.all))) == hash
}
