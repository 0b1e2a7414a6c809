test "a knob keeps its turn while it hangs, and the next one there is for every bar" {
  tile = Tile { pile: 3 }.with_gap(4).with_turn(:odd_bars)
  expect tile.widened(2).thickened(1) == Tile { pile: 4, knob: Knob { gap: 6, turn: :odd_bars } }
  expect tile.widened(-4).widened(1) == Tile { pile: 3, knob: Knob { gap: 1, turn: :every_bar } }
  expect tile.with_gap(none).with_turn(:even_bars) == Tile { pile: 3 }
}
