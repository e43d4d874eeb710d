// The tables that the tests share.
import emoji { Entry, Table, Version }

pub const heart = "❤\u{fe0f}"
pub const heart_on_fire = "❤\u{fe0f}\u{200d}🔥"
pub const family = "👨\u{200d}👩\u{200d}👧"
pub const astronaut = "👩\u{200d}🚀"
pub const toned_astronaut = "👩🏽\u{200d}🚀"
pub const keycap_one = "1\u{fe0f}\u{20e3}"
pub const rainbow_flag = "🏳\u{fe0f}\u{200d}🌈"
pub const scotland = "🏴\u{e0067}\u{e0062}\u{e0073}\u{e0063}\u{e0074}\u{e007f}"

// Two spellings of the head that shakes "no".
pub const long_head = "🙂\u{200d}↔\u{fe0f}"
pub const short_head = "🙂\u{200d}↔"

// `aliases` are separated by spaces.
pub fn row(sequence: Str, aliases: Str, version: Size = 1) -> Entry {
  Entry { sequence, aliases: aliases.words().map(alias => "{alias}"), version: Version(version) }
}

pub fn rows() -> List<Entry> {
  [
    Entry { ..row("🙂", "smile"), emoticons: [":)", ":-)", "(^ ^)"] },
    Entry { ..row("😕", "confused"), emoticons: [":/", `:\`, ":0", `¯\_(ツ)_/¯`] },
    Entry { ..row("😃", "grin"), emoticons: [":D", ":))", "xD", ":3", "8)", "^)"] },
    row("👋", "wave hello"),
    row("👋🏽", "wave_tone3", 2),
    row("💯", "100"),
    row("👨", "man"),
    row("👩", "woman"),
    row("👩🏽", "woman_tone3", 2),
    row("🚀", "rocket"),
    row("🪅", "piñata", 13),
    row("©\u{fe0f}", "copyright"),
    Entry { ..row(heart, "heart"), emoticons: ["<3"] },
    row(heart_on_fire, "heart_on_fire", 13),
    row(family, "family", 2),
    row(astronaut, "astronaut", 4),
    row(toned_astronaut, "astronaut_tone3", 5),
    row(keycap_one, "one"),
    row("🇺🇸", "us"),
    row("🇺🇳", "united_nations", 4),
    row("🏳\u{fe0f}", "white_flag"),
    row("🏴", "black_flag"),
    row(rainbow_flag, "rainbow_flag", 4),
    row(scotland, "scotland", 5),
  ]
}

pub fn emojis() -> Table { Table(rows()) }

// A smaller table, whose versions are Unicode's own.
pub fn reactions() -> List<Entry> {
  [
    row("🫶", "heart_hands", 14),
    Entry { ..row("👋", "wave"), version: Version(0, 6), tones: Version(1) },
    row("🙂", "smile"),
    Entry { ..row("👎", "-1"), version: Version(0, 6) },
    Entry { ..row(long_head, "no"), version: Version(15, 1), fallback: :name },
    Entry { ..row(short_head, "nope"), version: Version(15, 1) },
    Entry { ..row("🙁", "sad"), emoticons: [")-:"] },
    Entry { ..row("😆", "laughing"), version: Version(0, 6), emoticons: ["XD"] },
    Entry { ..row("📚", "books"), version: Version(0, 6) },
  ]
}

// Builds a text from a few parts, so that generated texts are full of near misses.
pub fn assemble(parts: [Str], picks: [u8]) -> Text {
  picks.map(pick => parts[Int(pick) % parts.size]).join("")
}
