// Where an emoji ends, and the plain text after it begins.
import emoji { Table, Version }
import unicode
import ./helpers { assemble, row }
import ./sample { emojis, family, reactions }

const non_joiner = "\u{200c}"

test "an older device gets a substitute in Japanese and Persian text" {
  known = Table(reactions())
  expect known.for_device("🫶ﾟ･* 🫶ﾞ 👋🏽ﾟ", Version(0, 6)) == ":heart_hands:ﾟ･* :heart_hands:ﾞ 👋ﾟ"
  expect known.for_device("🫶{non_joiner}ها", Version(0, 6)) == ":heart_hands:{non_joiner}ها"
}

test "an emoji before a sparkle is named and found" {
  known = Table(reactions())
  expect known.to_names("ﾊﾟ👋🏽ﾟ") == "ﾊﾟ:wave::skin-tone-4:ﾟ"
  expect known.to_emoji("ﾊﾟ:wave::skin-tone-4:ﾟ") == "ﾊﾟ👋🏽ﾟ"

  found = known.scan("ﾊﾟ👋🏽ﾟ")
  expect found.map(each => each.sequence) == ["👋🏽"]
  expect found[0].start == 6 and found[0].entry?.aliases == ["wave"]
}

test "a row can't have a sparkle or a non-joiner in its sequence" {
  sequence = "👎" + each("ﾟ", "ﾞ", non_joiner) + each("", "\u{200d}🔥")
  expect Table(reactions() + [row(sequence, "boo")]) fails :not_one_sequence(found)
    and found == sequence
}

test "an accent, a text selector or a stray joiner stays with its emoji" {
  text = "🫶" + each("\u{301}", "\u{3099}", "\u{fe0e}", "\u{200d}")
  expect Table(reactions()).for_device(text, Version(0, 6)) == text
}

fn is_emoji_part(char: Char) -> Bool {
  char is '\u{200d}' | '🏻'..='🏿' | '\u{e0020}'..='\u{e007f}'
}

// This goes by what kind of character each is, and not by graphemes, as the package does.
test "an emoji ends before all of Unicode but its own parts, combining marks and the vowel AM" {
  known = Table(reactions())
  var attached = List<Text>()
  for point in 0..0x11_0000 {
    char = Char.of(u32(point)) else continue
    if is_emoji_part(char) or unicode.category(char).label.starts_with("M") { continue }
    if known.scan("🫶{char}")[0].sequence != "🫶" { attached.push(point.hex(4)) }
  }

  // In Thai and in Lao, that's a letter which is written as an accent is.
  expect attached == ["0e33", "0eb3"]
}

test "every call treats an emoji the same before plain text as before a space" (picks: List<u8>) {
  known = emojis()
  plain = each("a", "の", "･", "ه", "\u{200b}", "\u{200f}", "ﾟ", "ﾞ", non_joiner)
  spaced = assemble(
    [
      " ",
      "👋 ",
      "🪅 ",
      "👩",
      "🏽",
      "🚀",
      "🇺",
      "🇳",
      "©",
      "1",
      "🐙",
      family,
      ":us:",
      "\u{200d}",
      "\u{fe0f}",
      "\u{20e3}",
      "\u{301}",
    ],
    picks,
  )

  text = spaced.replace(" ", plain)
  expect known.scan(text).map(found => ("{found.sequence}", found.entry?.version))
    == known.scan(spaced).map(found => ("{found.sequence}", found.entry?.version))
  expect known.to_names(text) == known.to_names(spaced).replace(" ", plain)
  expect known.to_emoji(known.to_names(text)) == text
  for major in 0..6 {
    device = Version(major)
    expect known.for_device(text, device) == known.for_device(spaced, device).replace(" ", plain)
  }
}
