import unicode

const scotland = "🏴\u{e0067}\u{e0062}\u{e0073}\u{e0063}\u{e0074}\u{e007f}"

fn found(text: Str) -> List<Text> { find_all(text).map(span => "{text[span.start..span.end]}") }

test "each kind of sequence is one unit" {
  sequence = each(
    "👋",
    "👋🏽",
    "❤\u{fe0f}",
    "❤\u{fe0e}",
    "🇯🇵",
    scotland,
    "1\u{fe0f}\u{20e3}",
    "#\u{20e3}",
    "👨\u{200d}👩\u{200d}👧",
    "👩🏽\u{200d}🚀",
    "🏳\u{fe0f}\u{200d}🌈",
    "\u{f8ff}",
    "⎈",
  )

  expect is_one(sequence)
  expect found("a{sequence}{sequence} b") == [sequence, sequence]
}

test "a sequence that Unicode hasn't defined yet is one unit" {
  expect is_one(each("\u{1fc00}🏽", "🐙\u{200d}🚀", "🇯🇵\u{200d}🔥", "🔥\u{200d}1\u{fe0f}\u{20e3}"))
}

test "flag letters pair up from the left" { expect found("🇦🇺🇸🇪🇺") == ["🇦🇺", "🇸🇪", "🇺"] }

test "a skin tone that follows no emoji stands by itself" {
  expect found("🏽 🏿 é🏻") == ["🏽", "🏿", "🏻"]
}

test "a joiner doesn't join an emoji to a letter" {
  expect found("a\u{200d}👋\u{200d}b") == ["👋\u{200d}"]
}

test "ordinary text has no sequences" {
  text = each("", "#1 at 12:30 * 2", "e\u{301}", "日本語", "क्\u{200d}ष", "5 € ≠ £5")
  expect found(text).is_empty() and not is_one(text)
}

expect is_in([3, 5, 9, 9], '\u{3}')
  and is_in([3, 5, 9, 9], '\u{5}')
  and is_in([3, 5, 9, 9], '\u{9}')

expect not is_in([3, 5, 9, 9], each('\u{2}', '\u{6}', '\u{a}'))

test "no sequence ends inside a character that a person sees" (picks: List<u8>) {
  parts = [
    "👩",
    "🏽",
    joiner,
    "\u{fe0f}",
    "\u{20e3}",
    "1",
    "🇺",
    "\u{e0067}",
    "\u{301}",
    " ",
    "\u{600}",
  ]
  text = picks.map(pick => parts[Int(pick) % parts.size]).join("")
  for span in find_all(text) {
    expect unicode.grapheme_start(text, span.end) == span.end
    expect is_one(text[span.start..span.end])
  }

  expect found(text).join("").count("👩") == text.count("👩")
}

// The plain way to find a sequence's end, by Unicode's graphemes.
fn size_by_graphemes(text: Str) -> Int {
  var size = 0
  for grapheme in unicode.graphemes(text) {
    if not begins_with_emoji(grapheme) { break }
    for char in grapheme.chars {
      // A grapheme goes on through these, but an emoji sequence ends.
      if char is 'ﾟ' | 'ﾞ' | '\u{200c}' { return size }
      size += char.utf8_size()
    }

    // A grapheme ends at a joiner beside a flag or a keycap, but an emoji sequence goes on.
    if not grapheme.ends_with(joiner) { break }
  }

  size
}

test "a sequence ends where its graphemes do, beside every character of Unicode" {
  (before, after) = each(
    ("👩", "👩"),
    ("👩{joiner}", "🇺"),
    ("🇺", "🇸"),
    ("1", "\u{20e3}"),
    ("", "a"),
    ("", "{joiner}👩"),
  )

  for point in 0..0x11_0000 {
    char = Char.of(u32(point)) else continue
    text = "{before}{char}{after}"
    expect leading_size(text) == size_by_graphemes(text)
  }
}

test "a sequence ends where its graphemes do, in every run of five" {
  parts = ["👩", "🏽", joiner, "\u{fe0f}", "1", "🇺", "★", "\u{903}", "क"]
  var texts: List<Text> = [""]
  for _ in 0..5 {
    texts = texts.flat_map(text => parts.map(part => text + part))
  }

  for text in texts { expect leading_size(text) == size_by_graphemes(text) }
}

// The proofs take Unicode's tables as they are, so this checks how the package reads them.
test "every emoji character of Unicode begins a sequence, and no letter or punctuation does" {
  emoji = property_ranges("Emoji")
  for at in 0..emoji.size by 2 {
    for point in emoji[at]..=emoji[at + 1] {
      char = Char.of(u32(point)) else panic("an emoji is a character")
      expect is_one("{char}{emoji_selector}")
    }
  }

  for point in 0..0x2_0000 {
    char = Char.of(u32(point)) else continue
    if "LNPZ".has(unicode.category(char).label[0]) and not "‼⁉ℹ〰〽".char_list().has(char) {
      expect leading_size("{char}") == 0
    }
  }
}
