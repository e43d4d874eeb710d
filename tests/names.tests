import emoji { Table }
import ./sample { assemble, emojis, family, heart, keycap_one, reactions, rows, scotland }

// Whether `text` and `named` convert to each other.
fn converts(text: Str, named: Str) -> Bool {
  known = emojis()
  known.to_names(text) == named and known.to_emoji(named) == text
}

test "every entry converts to its first alias and back" {
  for entry in rows() {
    expect converts("a{entry.sequence}b", "a:{entry.aliases[0]}:b")
  }
}

test "emoji that touch get a name each" {
  expect converts(
    "👋🏽👋🇺🇸🇺🇳{family}1{keycap_one}",
    ":wave_tone3::wave::us::united_nations::family:1:one:",
  )
}

test "any alias is read" {
  expect emojis().to_emoji("note::hello: :nope:wave:") == "note:👋 :nope👋"
}

test "a name inside an address is converted, unless it's escaped" {
  expect converts("https://example.com/a👋b", "https://example.com/a:wave:b")
  expect converts("https://example.com/a:wave:b", `https://example.com/a:\wave:b`)
}

test "an unknown sequence passes through, even if its parts are known" {
  text = each(
    "👋🏿",
    "👨\u{200d}🚀",
    "{family}\u{200d}👦",
    "🇦🇺🇸🇪",
    "🏴\u{e0075}\u{e0073}\u{e007f}",
    "👋\u{200d}",
  )
  expect converts(text, text)
}

test "a spelling that a name wouldn't restore passes through" {
  text = each("❤", "👋\u{fe0f}", "1\u{20e3}", "🏳\u{200d}🌈")
  expect converts(text, text)
}

test "text that would be read as a name is escaped" {
  expect converts(":wave: is 👋", `:\wave: is :wave:`)
  expect converts(`:\hello: :\\wave:`, `:\\hello: :\\\wave:`)
  expect converts(":wave:us:", `:\wave:\us:`)
  expect converts("1:100:1", `1:\100:1`)
}

test "a path that looks like an escaped name loses its backslash, unless it goes to names first" {
  known = Table(reactions())
  expect known.to_emoji(`D:\Books: denied`) == "D:Books: denied"
  expect known.to_names(`D:\Books: denied`) == `D:\\Books: denied`
  expect known.to_emoji(`D:\\Books: denied`) == `D:\Books: denied`
}

test "a name's colons don't pair up with those around it" {
  expect converts(":us👋", `:\us:wave:`)
  expect converts("👋us:", ":wave:us:")
  expect converts("👋us👋", ":wave:us:wave:")
  expect converts(`:👋: \👋 :\👋`, `::wave:: \:wave: :\:wave:`)
}

test "nothing else is escaped" {
  text = each("", "12:30:45", `C:\wave\us`, ":nope:", `:\nope:`, ":wave", "::", `¯\_(ツ)_/¯`)
  expect converts(text, text)
}

test "names and back restores a text of near misses" (picks: List<u8>) {
  known = emojis()
  text = assemble(
    [":", `\`, "us", ":us:", "👋", "🏽", "\u{200d}", "\u{fe0f}", "❤", "🇺", "🇸", " "],
    picks,
  )
  expect known.to_emoji(known.to_names(text)) == text
}

// The check converts the whole text for each backslash, so a text is kept short.
type Picks = List<u8> where it.size <= 40

test "every backslash is needed, and no known emoji is left" (picks: Picks) {
  known = emojis()
  text = assemble([":", `\`, "us", ":us:", "nope", "👋", "🏿", "🇺🇸", "🐙", " "], picks)
  named = known.to_names(text)
  for at, byte in named.bytes {
    if byte == '\\' { expect known.to_emoji(named[..at] + named[at + 1..]) != text }
  }

  unknown = known.scan(text).filter(found => found.entry is none)
  expect known.scan(named).map(found => found.sequence) == unknown.map(found => found.sequence)
}
