test "a surprise has a short loop, and a downbeat in every bar" {
  forecast = Forecast(song(each(0..12)).route)
  expect forecast.repeat() is some(found) and 3 <= found.length <= 24
  for bar in 0..forecast.bar_count() { expect forecast.walks_in(bar)[0].hits().has(0) }
}
