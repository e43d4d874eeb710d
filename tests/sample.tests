// The emoji and the tables that the tests share.
import emoji { Entry, Table }
import ./helpers { row }

pub const heart = "❤\u{fe0f}"
pub const heart_on_fire = "❤\u{fe0f}\u{200d}🔥"
pub const family = "👨\u{200d}👩\u{200d}👧"
pub const astronaut = "👩\u{200d}🚀"
pub const toned_astronaut = "👩🏽\u{200d}🚀"
pub const victory = "✌\u{fe0f}"
pub const detective = "🕵\u{fe0f}\u{200d}♀\u{fe0f}"
pub const keycap_one = "1\u{fe0f}\u{20e3}"
pub const rainbow_flag = "🏳\u{fe0f}\u{200d}🌈"
pub const scotland = "🏴\u{e0067}\u{e0062}\u{e0073}\u{e0063}\u{e0074}\u{e007f}"
pub const lime = "🍋\u{200d}🟩"
pub const long_thumb = "👍\u{fe0f}"

// Two spellings of the head that shakes "no".
pub const long_head = "🙂\u{200d}↔\u{fe0f}"
pub const short_head = "🙂\u{200d}↔"

pub fn rows() -> List<Entry> {
  [
    row("🙂", "smile", emoticons: [":)", ":-)", "(^ ^)"]),
    row("😕", "confused", emoticons: [":/", `:\`, ":0", `¯\_(ツ)_/¯`]),
    row("😃", "grin", emoticons: [":D", ":))", "xD", ":3", "8)", "^)"]),
    row("👋", "wave, hello"),
    row("👋🏽", "wave_tone3", 2),
    row("💯", "100"),
    row("👨", "man"),
    row("👩", "woman"),
    row("👩🏽", "woman_tone3", 2),
    row("🚀", "rocket"),
    row("🪅", "piñata", 13),
    row("©\u{fe0f}", "copyright"),
    row(heart, "heart", emoticons: ["<3"]),
    row(heart_on_fire, "heart_on_fire", 13),
    row(family, "family", 2),
    row(astronaut, "astronaut", 4),
    row(toned_astronaut, "astronaut_tone3", 5),
    row(keycap_one, "one"),
    row("🇺🇸", "us"),
    row("🇺🇳", "united_nations", 4),
    row("🏳\u{fe0f}", "white_flag"),
    row("🏴", "black_flag"),
    row(rainbow_flag, "rainbow_flag", 4),
    row(scotland, "scotland", 5),
  ]
}

pub fn emojis() -> Table { Table(rows()) }

// A smaller table, whose versions are Unicode's own.
pub fn reactions() -> List<Entry> {
  [
    row("🫶", "heart_hands", 14),
    row("👋", "wave", 0.6, tones: 1),
    row("🙂", "smile"),
    row("👎", "-1", 0.6),
    row(long_head, "no", 15.1, fallback: :name),
    row(short_head, "nope", 15.1),
    row("🙁", "sad", emoticons: [")-:"]),
    row("😆", "laughing", 0.6, emoticons: ["XD"]),
    row("📚", "books", 0.6),
  ]
}

// A table that uses `tones`.
pub fn people() -> List<Entry> {
  [
    row("👋", "wave, hello", 0.6, tones: 1),
    row(victory, "v", 0.6, tones: 1),
    row("👩", "woman", 0.6, tones: 1),
    row(astronaut, "astronaut", 4, tones: 4),
    row("🤝", "handshake", 3, tones: 14),
    row(detective, "detective", 4, tones: 4),
    row("👍", "+1", 0.6),
  ]
}

// The rows of `people`, with `extra` first and with it last.
pub fn people_and(extra: Entry) -> List<List<Entry>> { [[extra] + people(), people() + [extra]] }

// A table that runs into the limits that README.md warns of.
pub fn pitfalls() -> List<Entry> {
  [
    row("👋", "wave", 0.6),
    row("🙆", "ok", 0.6),
    row("😎", "cool", emoticons: ["8)"]),
    row("🙁", "frown", emoticons: [":("]),
    row("🍋", "lemon"),
    row(lime, "lime", 15.1),
    row("\u{1f1e6}", "letter_a", 2),
    row("🇺🇸", "us", 0.6),
    row(long_thumb, "+1", 0.6, tones: 1),
  ]
}
