// Answers that follow from the rules but may surprise a user, and so are among README.md's Limits.
import emoji { Table, Version }
import ./helpers { expect_both_ways, row, with_fallbacks }
import ./sample { lime, long_thumb, pitfalls }

test "adding an alias can leave a backslash in stored text" {
  stored = `:\Ok: :ok:`
  expect_both_ways(Table(pitfalls()), ":Ok: 🙆", stored)
  expect Table(pitfalls() + [row("🆗", "OK", 0.6)]).to_emoji(stored) == `:\Ok: 🙆`
}

test "a simpler emoji can say something else, unless the row has a fallback" {
  known = Table(pitfalls())
  expect known.for_device(lime, Version(15)) == "🍋"
  expect known.for_device(lime, Version(0, 6)) == ":lime:"

  as_name = Table(with_fallbacks(pitfalls(), [(lime, :name)]))
  expect as_name.for_device(lime, Version(15)) == ":lime:"
}

test "parentheses are counted through one whole text, and no further" {
  known = Table(pitfalls())
  expect known.convert_emoticons("sorry:(\n\nnice 8)") == "sorry:(\n\nnice 8)"
  expect known.convert_emoticons("nice 8)") == "nice 😎"
  expect known.convert_emoticons("(great:) see you at 8)") == "(great:) see you at 😎"
}

test "names side by side can merge into another emoji" {
  known = Table(pitfalls())
  text = known.to_emoji(":letter_a::us:")
  expect text == "\u{1f1e6}\u{1f1fa}\u{1f1f8}"

  found = known.scan(text)
  expect found.map(each => each.sequence) == ["🇦🇺", "\u{1f1f8}"]
  expect found.map(each => each.start) == [0, 8]
  expect found.all(each => each.entry is none)
}

test "only the table's exact spelling is turned into a name" {
  known = Table(pitfalls())
  text = "👍 {long_thumb} 👍🏽"
  expect known.to_names(text) == "👍 :+1: :+1::skin-tone-4:"
  expect known.for_device(text, Version(0, 6)) == "👍 {long_thumb} {long_thumb}"
}

test "an unknown name's last colon can open a name" {
  known = Table(pitfalls())
  expect known.to_emoji(":party_parrot:ok:wave:") == ":party_parrot🙆wave:"
  expect_both_ways(known, ":party_parrot:ok👋", `:party_parrot:\ok:wave:`)
}
