import ./presets { Preset }

test "every song reads back as it was written" (song: Song) { expect decode(encode(song)) == song }

test "the format stays as it is, so that old links go on working" {
  var groove = Groove { wires: [Wire { from: :bell, to: :hat, effect: :drains, amount: 9 }] }
  groove.lay(:kick, "8300000000000000", [(0, 20)])
  expect encode(Song { groove, tempo: 90, swing: 5 }) == "v1-90-5-4219-8k30" + "0".repeat(156)
}

test "a code that's cut short is refused" {
  code = encode(Preset.sock_hop.song())
  expect decode(code.first_bytes(each(0..code.size))) is none
}

test "a code that breaks a limit is refused" {
  start = each(
    "v2-90-5--00",
    "v1-59-5--00",
    "v1-90-51--00",
    "v1-90-5--90",
    "v1-90-5--0l",
    "v1-90-5-1101-00",
    "v1-90-5-1501-00",
    "v1-90-5-1200-00",
    "v1-90-5-120-00",
    "v1-90-5-{"1201".repeat(9)}-00",
  )
  expect decode("v1-90-5-1201-00" + "0".repeat(158)) is not none
  expect decode(start + "0".repeat(158)) is none
}

test "a damaged code never panics" (at: u8, byte: u8) {
  var bytes = encode(Preset.crossed_wires.song()).into_bytes()
  bytes[Int(at) % bytes.size] = byte
  _ = decode(bytes.utf8_lossy())
}
