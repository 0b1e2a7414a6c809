test "a typed name is trimmed, and has 1 to 40 characters" {
  expect from_typed("  Verse  idea\u{a0}\t") == "Verse  idea"
  expect from_typed(each("", "   ", "\u{3000}")) is none

  character = each("a", "é", "e\u{301}", "🥁", "🇳🇴")
  expect from_typed(character) == character
  expect from_typed(" {character.repeat(40)} ") == character.repeat(40)
  expect from_typed(character.repeat(41)) is none
}

fn free_among(wanted: Str, taken: List<Text>) -> Text { first_free(wanted, Set.of(taken)) }

test "a name that's taken gets the lowest free number from 2" {
  expect free_among("Hop", []) == "Hop"
  expect free_among("Hop", ["Hop 2"]) == "Hop"
  expect free_among("Hop", ["Hop"]) == "Hop 2"
  expect free_among("Hop", ["Hop 5", "Hop", "Hop 3", "Hop 2"]) == "Hop 4"
  expect free_among("Hop 2", ["Hop", "Hop 2"]) == "Hop 2 2"
}
