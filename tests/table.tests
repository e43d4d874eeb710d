import emoji { Entry, Table, TableError }
import unicode
import ./helpers { row }
import ./sample { emojis, family, heart, people, rainbow_flag }

test "a scan finds known and unknown emoji, and says where they are" {
  known = emojis()
  text = "hi 👋🏽{family} 👋🏿"
  found = known.scan(text)
  expect found.map(each => each.start) == [3, 11, 30]
  expect found.map(each => each.sequence) == ["👋🏽", family, "👋🏿"]
  expect found[0].entry?.aliases == ["wave_tone3"] and found[2].entry is none
}

test "an emoji is found with too few selectors or too many" {
  known = emojis()
  expect known.find("🏳\u{200d}🌈")?.sequence == rainbow_flag
  expect known.find("👋\u{fe0f}")?.sequence == "👋"
  expect known.find("{heart}\u{fe0f}")?.sequence == heart
}

test "a sign that's written as text isn't taken for its emoji" {
  expect emojis().find(each("©", "❤", "❤\u{fe0e}")) is none
}

test "a scan skips the signs that aren't listed, but not a future emoji" {
  known = Table([row("⎈", "helm")])
  expect known.scan("© 20° ⎈ ©\u{fe0f} \u{1fc00}").map(each => each.sequence)
    == ["⎈", "©\u{fe0f}", "\u{1fc00}"]
}

test "a scan skips a sign that has a text selector or an accent" {
  expect emojis().scan(each("©\u{fe0e} 2027", "◌\u{301}", "20°\u{200c}")).is_empty()
}

test "only a part of an emoji turns a sign into one, for every symbol of Unicode" {
  known = Table([])
  for point in 0..0x2_0000 {
    char = Char.of(u32(point)) else continue
    if unicode.category(char) != :other_symbol { continue }
    count = known.scan("{char}").size
    for mark in ["\u{fe0e}", "\u{fe00}", "\u{301}\u{323}", "\u{903}", "\u{200c}", "\u{200d}"] {
      expect known.scan("{char}{mark}").size == count
    }

    for ending in ["\u{fe0f}", "🏽", "\u{20e3}", "\u{e0067}\u{e007f}", "\u{200d}🗨"] {
      expect known.scan("{char}{ending}").size == 1
    }
  }
}

test "a table can name a sign, and draw an emoticon with signs" {
  known = Table([row("⎈", "helm", emoticons: ["(°♥°)"])])
  expect known.to_names("⎈ 20°") == ":helm: 20°" and known.convert_emoticons("(°♥°)") == "⎈"
}

test "a sign's emoji is found in a table that leaves selectors out" {
  expect Table([row("❤", "heart")]).find(heart)?.sequence == "❤"
}

test "two spellings can have an entry each" {
  known = Table([row("👋", "wave"), row("👋\u{fe0f}", "wave_selected")])
  expect known.find("👋\u{fe0f}")?.aliases == ["wave_selected"]
  expect known.find("👋\u{fe0f}\u{fe0f}")?.aliases == ["wave"]
}

test "an entry is found by any of its aliases" {
  known = emojis()
  expect known.named(each("wave", "hello", "Wave"))?.sequence == "👋"
  expect known.named(each("", "Waves", ":wave:")) is none
}

test "a row has to be one whole emoji" {
  text = each("", "a", "1", "👋👋", "👋 ", "\u{200d}", "🇺🇸🇺")
  expect Table([row(text, "name")]) fails :not_one_sequence(_)
}

test "a sequence can't be listed twice" {
  expect Table([row("👋", "wave"), row("👋", "hello")]) fails :repeated_sequence("👋")
}

test "an entry needs an alias that can be read back" {
  expect Table([row("👋", "")]) fails :no_alias("👋")
  entry = Entry {
    ..row("👋", "wave"),
    aliases: ["wave", each("", ":wave:", "a:b", `\wave`, "hi👋", "360°")],
  }

  expect Table([entry]) fails :invalid_alias(_)
}

test "an alias can be repeated, but can't mean two emoji" {
  expect Table([row("👋", "wave, wave")]).to_names("👋") == ":wave:"
  expect Table([row("👋", "hello, wave"), row("🌊", "wave")]) fails :ambiguous_alias("wave")
}

test "an emoticon can't be empty, or swallow a space" {
  entry = row("🙂", "smile", emoticons: [each("", " :)", ":)\u{a0}")])
  expect Table([entry]) fails :invalid_emoticon(_)
}

test "an emoticon can be repeated, but can't mean two emoji" {
  smile = row("🙂", "smile", emoticons: [":)", ":)"])
  grin = row("😃", "grin", emoticons: [":D", ":)"])
  expect Table([smile]).convert_emoticons(":)") == "🙂"
  expect Table([smile, grin]) fails :ambiguous_emoticon(":)")
}

// Words are drawn from so few that two rows often share one.
type Word = red | green | blue | gray | pink
type Words = List<Word> where it.size <= 2
data Draw { aliases: Words, emoticons: Words }

// The claims say nothing of a table that's refused, so this checks that no good one is.
test "a table is refused only if a word means two emoji" (first: Draw, second: Draw, third: Draw) {
  var entries = List<Entry>()
  for (sequence, name, draw) in [
    ("👋", "wave", first),
    ("👋🏽", "toned", second),
    ("🙂", "smile", third),
  ] {
    aliases = name + draw.aliases.map(word => ", {word.name}").join("")
    entries.push(row(sequence, aliases, emoticons: draw.emoticons.map(word => "={word}")))
  }

  pairs = [(first, second), (first, third), (second, third)]
  if pairs.any(((one, other)) => one.aliases.any(word => other.aliases.has(word))) {
    expect Table(entries) fails :ambiguous_alias(_)
  } else if pairs.any(((one, other)) => one.emoticons.any(word => other.emoticons.has(word))) {
    expect Table(entries) fails :ambiguous_emoticon(_)
  } else {
    expect Table(entries) succeeds
  }
}

test "a refusal says what's at fault" {
  (problem, message) = each(
    (TableError.not_one_sequence("👋👋"), `"👋👋" isn't one whole emoji`),
    (TableError.repeated_sequence("👋"), "👋 has more than one entry"),
    (TableError.no_alias("👋"), "👋 has no alias"),
    (
      TableError.invalid_alias("a:b"),
      `the alias "a:b" is empty, or has a colon, backslash, emoji or symbol`,
    ),
    (TableError.ambiguous_alias("wave"), `the alias "wave" belongs to two emoji`),
    (TableError.invalid_emoticon(" :)"), `the emoticon " :)" is empty, or has a space at one end`),
    (TableError.ambiguous_emoticon(":)"), `the emoticon ":)" belongs to two emoji`),
    (TableError.unknown_fallback("🎉"), `the fallback "🎉" isn't in the table`),
    (TableError.clash("x", ":x:"), `the alias "x" clashes with the emoticon ":x:"`),
    (TableError.tones_too_old("🫶"), "the tones of 🫶 are older than its version"),
    (
      TableError.cannot_take_tones("🇺🇳"),
      "🇺🇳 can't take tones, since it's a keycap, begins with a flag letter or has a tone",
    ),
    (TableError.repeated_toned_form("✌🏻"), "two entries give the toned form ✌🏻"),
    (
      TableError.reserved_alias("skin-tone-4"),
      `the alias "skin-tone-4" can only belong to that skin tone by itself`,
    ),
  )

  expect "{problem}" == message
}

fn people_table() -> Table {
  Table(people()) catch _ { panic("the sample is a good table") }
}

// A constant can't hold a Frozen, so this stops compiling if a Table ever does.
const built_in: Table = people_table()

test "a table can be a constant" { expect built_in.to_names("👋🏽") == ":wave::skin-tone-4:" }
