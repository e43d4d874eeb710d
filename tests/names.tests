import emoji { Table }
import ./helpers {
  UpTo40Picks, assemble, expect_both_ways, expect_restored_with_no_needless_escape,
}
import ./sample { emojis, family, keycap_one, reactions, rows }

test "every entry converts to its first alias and back" {
  for entry in rows() {
    expect_both_ways(emojis(), "a{entry.sequence}b", "a:{entry.aliases[0]}:b")
  }
}

test "emoji that touch get a name each" {
  expect_both_ways(
    emojis(),
    "👋🏽👋🇺🇸🇺🇳{family}1{keycap_one}",
    ":wave_tone3::wave::us::united_nations::family:1:one:",
  )
}

test "any alias is read" {
  expect emojis().to_emoji("note::hello: :nope:wave:") == "note:👋 :nope👋"
}

test "a name inside an address is converted, unless it's escaped" {
  expect_both_ways(emojis(), "https://example.com/a👋b", "https://example.com/a:wave:b")
  expect_both_ways(emojis(), "https://example.com/a:wave:b", `https://example.com/a:\wave:b`)
}

test "an unknown sequence passes through, even if its parts are known" {
  text = each(
    "👋🏿",
    "👨\u{200d}🚀",
    "{family}\u{200d}👦",
    "🇦🇺🇸🇪",
    "🏴\u{e0075}\u{e0073}\u{e007f}",
    "👋\u{200d}",
  )
  expect_both_ways(emojis(), text, text)
}

test "a spelling that a name wouldn't restore passes through" {
  text = each("❤", "👋\u{fe0f}", "1\u{20e3}", "🏳\u{200d}🌈")
  expect_both_ways(emojis(), text, text)
}

test "text that would be read as a name is escaped" {
  expect_both_ways(emojis(), ":wave: is 👋", `:\wave: is :wave:`)
  expect_both_ways(emojis(), `:\hello: :\\wave:`, `:\\hello: :\\\wave:`)
  expect_both_ways(emojis(), ":wave:us:", `:\wave:\us:`)
  expect_both_ways(emojis(), "1:100:1", `1:\100:1`)
}

test "a path that looks like an escaped name loses its backslash, unless it goes to names first" {
  known = Table(reactions())
  expect known.to_emoji(`D:\Books: denied`) == "D:Books: denied"
  expect known.to_names(`D:\Books: denied`) == `D:\\Books: denied`
  expect known.to_emoji(`D:\\Books: denied`) == `D:\Books: denied`
}

test "a name's colons don't pair up with those around it" {
  expect_both_ways(emojis(), ":us👋", `:\us:wave:`)
  expect_both_ways(emojis(), "👋us:", ":wave:us:")
  expect_both_ways(emojis(), "👋us👋", ":wave:us:wave:")
  expect_both_ways(emojis(), `:👋: \👋 :\👋`, `::wave:: \:wave: :\:wave:`)
}

test "nothing else is escaped" {
  text = each("", "12:30:45", `C:\wave\us`, ":nope:", `:\nope:`, ":wave", "::", `¯\_(ツ)_/¯`)
  expect_both_ways(emojis(), text, text)
}

test "names and back restores a text of near misses" (picks: List<u8>) {
  known = emojis()
  text = assemble(
    [":", `\`, "us", ":us:", "👋", "🏽", "\u{200d}", "\u{fe0f}", "❤", "🇺", "🇸", " "],
    picks,
  )
  expect known.to_emoji(known.to_names(text)) == text
}

test "every backslash is needed, and no known emoji is left" (picks: UpTo40Picks) {
  known = emojis()
  text = assemble([":", `\`, "us", ":us:", "nope", "👋", "🏿", "🇺🇸", "🐙", " "], picks)
  expect_restored_with_no_needless_escape(known, text)

  named = known.to_names(text)
  unknown = known.scan(text).filter(found => found.entry is none)
  expect known.scan(named).map(found => found.sequence) == unknown.map(found => found.sequence)
}
