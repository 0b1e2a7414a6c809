import ./forecast { Forecast, Repeat }

// These lengths were worked out by a separate program.
test "each preset repeats when it was meant to" {
  (preset, length) = each(
    (Preset.sock_hop, 12),
    (Preset.shag_disco, 4),
    (Preset.slow_storm, 24),
    (Preset.crossed_wires, 15),
  )
  expect Forecast(preset.song().route).repeat() == Repeat { lead_in: 1, length }
}

test "Big drop repeats every 16 bars, and its drop needs what the build has saved" {
  var route = Preset.big_drop.song().route
  forecast = Forecast(copy route)
  expect forecast.repeat() == Repeat { lead_in: 0, length: 16 }
  expect forecast.start_of(8) == [1, 0, 0, 0, 7] and forecast.start_of(12) == [24, 0, 12, 24, 24]
  for bar in 12..16 {
    expect forecast.walks_in(bar).map(lane => lane.hits().size) == [4, 2, 9, 2, 2]
  }

  expect forecast.walks_in(15).map(lane => lane.total.drained) == [0, 0, 12, 0, 0]

  _ = route.apply(1, :set_grounded(true))
  expect Forecast(route).walks_in(12).map(lane => lane.hits().size) == [3, 2, 9, 1, 1]
}
