// The helpers that the tests share. Their tables are in sample.tests, and the model of older
// devices is in substitute_model.tests.
import emoji { Entry, Fallback, Table, TableError, Version }
import json

// `aliases` are written as "wave, hello", and a version as 0.6 or 13.
pub fn row(
  sequence: Str,
  aliases: Str,
  version: F64 = 1,
  tones: F64? = none,
  emoticons: [Text] = [],
  fallback: Fallback = :automatic,
) -> Entry {
  Entry {
    sequence,
    aliases: if aliases.is_empty() { [] } else { aliases.split_text(", ").map(alias => "{alias}") },
    version: as_version(version),
    emoticons,
    fallback,
    tones: tones.map(as_version),
  }
}

fn as_version(number: F64) -> Version {
  Version.read("{number}") else panic("a test gives a version such as 13.1")
}

// Returns `rows`, with other fallbacks for some of their sequences.
pub fn with_fallbacks(take rows: List<Entry>, fallbacks: [(Str, Fallback)]) -> List<Entry> {
  for edit entry in rows {
    for (sequence, fallback) in fallbacks {
      if entry.sequence == sequence { entry.fallback = fallback }
    }
  }

  rows
}

// Each pick chooses one part of a text or of an emoji.
pub type OneToFourPicks = List<u8> where 1 <= it.size <= 4
pub type UpTo30Picks = List<u8> where it.size <= 30
pub type UpTo40Picks = List<u8> where it.size <= 40

// Builds a text from a few parts, so that generated texts are full of near misses.
pub fn assemble(parts: [Str], picks: [u8]) -> Text {
  picks.map(pick => parts[Int(pick) % parts.size]).join("")
}

// Returns every text of one to `count` parts.
pub fn all_texts(parts: [Str], count: Size) -> List<Text> {
  var texts = List<Text>(), longest: List<Text> = [""]
  for _ in 0..count {
    longest = longest.flat_map(text => parts.map(part => text + part))
    texts.extend(longest)
  }

  texts
}

// Expects `text` and `named` to convert to each other.
pub fn expect_both_ways(known: Table, text: Str, named: Str) {
  expect known.to_names(text) == named
  expect known.to_emoji(named) == text
}

// This converts the whole text for each backslash, so keep the text short.
pub fn expect_restored_with_no_needless_escape(known: Table, text: Str) {
  named = known.to_names(text)
  expect known.to_emoji(named) == text
  for at, byte in named.bytes {
    if byte == '\\' { expect known.to_emoji(named[..at] + named[at + 1..]) != text }
  }
}

// Expects each of these tables to be refused, both as rows and as JSON.
pub fn expect_refusal(tables: [List<Entry>], problem: TableError) {
  for rows in tables {
    expect Table(rows) fails found and found == problem
    expect Table.from_json(json.encode(rows)) fails TableError(read_back) and read_back == problem
  }
}
