import ./forecast { Forecast, Repeat }

// These lengths were worked out by a separate program.
test "each preset repeats when it was meant to" {
  (preset, length) = each(
    (Preset.sock_hop, 12),
    (Preset.shag_disco, 4),
    (Preset.slow_storm, 24),
    (Preset.crossed_wires, 15),
  )
  expect Forecast(preset.song().route).repeat() == Repeat { lead_in: 1, length }
}
