// A plain reading of README.md's rules for choosing a substitute, and drawn tables to try it on. It
// shares no code with the package, so that one slip can't change both.
import emoji { Entry, Fallback, Version }
import ./helpers { row }

const joiner = "\u{200d}"

pub fn without_selectors(sequence: Str) -> Text { sequence.replace("\u{fe0f}", "") }

fn without_tones(sequence: Str) -> Text {
  Text.from_chars(sequence.char_list().filter(char => not "🏻🏼🏽🏾🏿".char_list().has(char)))
}

// The rows that are simpler forms of `sequence`, in any spelling, closest first.
fn simpler_rows(rows: [Entry], sequence: Str) -> List<Entry> {
  if sequence.char_list()[0] is '🏳' | '🏴' | '🇦'..='🇿' { return [] }

  parts = sequence.split_text(joiner).list()
  var found = List<Entry>()
  for count in reverse 1..=parts.size {
    shorter = parts[..count].join(joiner)
    for form in [shorter, without_tones(shorter)] {
      if form == sequence { continue }
      found.append(spellings(rows, form))
    }
  }

  found
}

pub fn spellings(rows: [Entry], sequence: Str) -> List<Entry> {
  rows.filter(entry => without_selectors(entry.sequence) == without_selectors(sequence))
}

// The rows that an automatic fallback may lead to, closest first.
fn candidates(rows: [Entry], sequence: Str, device: Version) -> List<Entry> {
  spellings(rows, sequence).filter(entry => entry.version <= device)
    + simpler_rows(rows, sequence)
      .filter(entry => entry.version <= device or entry.fallback != :automatic)
}

// A row's own fallback, or else the first that another spelling has for a device with none of them.
fn plain_fallback(rows: [Entry], entry: Entry, device: Version) -> Fallback {
  others = spellings(rows, entry.sequence)
  if entry.fallback != :automatic or others.any(other => other.version <= device) {
    return entry.fallback
  }

  for other in others {
    if other.fallback is :emoji(target) and others.any(same => same.sequence == target) { continue }
    if other.fallback != :automatic { return other.fallback }
  }

  :automatic
}

pub fn plain_substitute(rows: [Entry], newer: Entry, device: Version) -> Text? {
  // A path that's longer than the table has gone in a circle.
  var current = newer
  for _ in rows {
    next = try match plain_fallback(rows, current, device) {
      :name => none
      :emoji(sequence) => rows.filter(entry => entry.sequence == sequence).pop()
      :automatic => candidates(rows, current.sequence, device).reversed().pop()
    }

    if next.version <= device { return next.sequence }
    current = next
  }

  none
}

// Few enough that one is often a simpler form or another spelling of the next.
pub const related: List<Text> = [
  "👩",
  "👩\u{fe0f}",
  "👩🏽",
  "👩\u{200d}❤\u{fe0f}",
  "👩\u{200d}❤",
  "👩🏽\u{200d}❤\u{fe0f}",
  "👩\u{200d}❤\u{fe0f}\u{200d}👨",
  "👩🏻\u{200d}❤\u{fe0f}\u{200d}👨🏿",
  "👩🏽\u{200d}❤\u{200d}👨🏼",
  "👩🏾",
  "🏳\u{fe0f}",
  "🏳\u{fe0f}\u{200d}🌈",
]

pub data Draw { sequence: u8, version: u8, fallback: u8 }

// Versions are 0 to 2, and half of the fallbacks are automatic.
pub fn drawn_rows(draws: [Draw]) -> List<Entry> {
  var rows = List<Entry>()
  for draw in draws {
    sequence = related[Int(draw.sequence) % related.size]
    if rows.any(entry => entry.sequence == sequence) { continue }
    fallback: Fallback = match draw.fallback % 6 {
      0 | 1 | 2 => :automatic
      3 => :name
      else => :emoji(related[Int(draws[Int(draw.fallback) % draws.size].sequence) % related.size])
    }

    rows.push(row(sequence, "n{rows.size}", F64(draw.version % 3), fallback: fallback))
  }

  rows
}
