// Where an emoji ends, and the plain text after it begins.
import emoji { Table, Version }
import ./sample { reactions, row }

const non_joiner = "\u{200c}"

test "an older device gets a substitute in Japanese and Persian text" {
  known = Table(reactions())
  expect known.for_device("🫶ﾟ･* 🫶ﾞ 👋🏽ﾟ", Version(0, 6)) == ":heart_hands:ﾟ･* :heart_hands:ﾞ 👋ﾟ"
  expect known.for_device("🫶{non_joiner}ها", Version(0, 6)) == ":heart_hands:{non_joiner}ها"
}

test "an emoji before a sparkle is named and found" {
  known = Table(reactions())
  expect known.to_names("ﾊﾟ👋🏽ﾟ") == "ﾊﾟ:wave::skin-tone-4:ﾟ"
  expect known.to_emoji("ﾊﾟ:wave::skin-tone-4:ﾟ") == "ﾊﾟ👋🏽ﾟ"

  found = known.scan("ﾊﾟ👋🏽ﾟ")
  expect found.map(each => each.sequence) == ["👋🏽"]
  expect found[0].start == 6 and found[0].entry?.aliases == ["wave"]
}

test "a row can't have a sparkle or a non-joiner in its sequence" {
  sequence = "👎" + each("ﾟ", "ﾞ", non_joiner) + each("", "\u{200d}🔥")
  expect Table(reactions() + [row(sequence, "boo")]) fails :not_one_sequence(found)
    and found == sequence
}

test "an accent, a text selector or a stray joiner stays with its emoji" {
  text = "🫶" + each("\u{301}", "\u{3099}", "\u{fe0e}", "\u{200d}")
  expect Table(reactions()).for_device(text, Version(0, 6)) == text
}
