// Which emoji stands in for one that's too new, compared with a plain reading of README.md.
import emoji { Entry, Fallback, Table, Version }
import ./sample { long_head, row, short_head }

const joiner = "\u{200d}"

fn without_selectors(sequence: Str) -> Text { sequence.replace("\u{fe0f}", "") }

fn without_tones(sequence: Str) -> Text {
  Text.from_chars(sequence.char_list().filter(char => not "🏻🏼🏽🏾🏿".char_list().has(char)))
}

// The rows that are simpler forms of `sequence`, in any spelling, closest first.
fn simpler_rows(rows: [Entry], sequence: Str) -> List<Entry> {
  if sequence.char_list()[0] is '🏳' | '🏴' | '🇦'..='🇿' { return [] }

  parts = sequence.split_text(joiner).list()
  var found = List<Entry>()
  for count in reverse 1..=parts.size {
    shorter = parts[..count].join(joiner)
    for form in [shorter, without_tones(shorter)] {
      if form == sequence { continue }
      found.append(spellings(rows, form))
    }
  }

  found
}

fn spellings(rows: [Entry], sequence: Str) -> List<Entry> {
  rows.filter(entry => without_selectors(entry.sequence) == without_selectors(sequence))
}

// The rows that an automatic fallback may lead to, closest first.
fn candidates(rows: [Entry], sequence: Str, device: Version) -> List<Entry> {
  spellings(rows, sequence).filter(entry => entry.version <= device)
    + simpler_rows(rows, sequence)
      .filter(entry => entry.version <= device or entry.fallback != :automatic)
}

// A row's own fallback, or else the first that another spelling has for a device with none of them.
fn plain_fallback(rows: [Entry], entry: Entry, device: Version) -> Fallback {
  others = spellings(rows, entry.sequence)
  if entry.fallback != :automatic or others.any(other => other.version <= device) {
    return entry.fallback
  }

  for other in others {
    if other.fallback is :emoji(target) and others.any(same => same.sequence == target) { continue }
    if other.fallback != :automatic { return other.fallback }
  }

  :automatic
}

pub fn plain_substitute(rows: [Entry], newer: Entry, device: Version) -> Text? {
  // A path that's longer than the table has gone in a circle.
  var current = newer
  for _ in rows {
    next = try match plain_fallback(rows, current, device) {
      :name => none
      :emoji(sequence) => rows.filter(entry => entry.sequence == sequence).pop()
      :automatic => candidates(rows, current.sequence, device).reversed().pop()
    }

    if next.version <= device { return next.sequence }
    current = next
  }

  none
}

// Few enough that one is often a simpler form or another spelling of the next.
pub const related: List<Text> = [
  "👩",
  "👩\u{fe0f}",
  "👩🏽",
  "👩\u{200d}❤\u{fe0f}",
  "👩\u{200d}❤",
  "👩🏽\u{200d}❤\u{fe0f}",
  "👩\u{200d}❤\u{fe0f}\u{200d}👨",
  "👩🏻\u{200d}❤\u{fe0f}\u{200d}👨🏿",
  "👩🏽\u{200d}❤\u{200d}👨🏼",
  "👩🏾",
  "🏳\u{fe0f}",
  "🏳\u{fe0f}\u{200d}🌈",
]

pub data Draw { sequence: u8, version: u8, fallback: u8 }

// Versions are 0 to 2, and half of the fallbacks are automatic.
pub fn drawn_rows(draws: [Draw]) -> List<Entry> {
  var rows = List<Entry>()
  for draw in draws {
    sequence = related[Int(draw.sequence) % related.size]
    if rows.any(entry => entry.sequence == sequence) { continue }
    fallback: Fallback = match draw.fallback % 6 {
      0 | 1 | 2 => :automatic
      3 => :name
      else => :emoji(related[Int(draws[Int(draw.fallback) % draws.size].sequence) % related.size])
    }

    rows.push(row(sequence, "n{rows.size}", F64(draw.version % 3), fallback: fallback))
  }

  rows
}

fn expect_plain_substitutes(rows: [Entry], device: Version) {
  known = Table(rows)
  for entry in rows {
    expected = if entry.version <= device {
      entry.sequence
    } else {
      plain_substitute(rows, entry, device) else ":{entry.aliases[0]}:"
    }

    expect known.for_device(entry.sequence, device) == expected
  }
}

test "each emoji gets the closest substitute, in a drawn table" (draws: List<Draw>) {
  expect_plain_substitutes(drawn_rows(draws), Version(each(0, 1)))
}

test "each emoji gets the closest substitute, whichever of its forms the device has" {
  shown = each(0..1 << 10)
  var rows = List<Entry>()
  for at, sequence in related {
    rows.push(row(sequence, "n{at}", F64(1 - ((shown >> at) & 1))))
  }

  expect_plain_substitutes(rows, Version(0))
}

// Whether the device has `entry`'s emoji in some spelling, and the table asks for nothing else.
fn has_a_spelling(rows: [Entry], entry: Entry, device: Version) -> Bool {
  entry.fallback is :automatic
    and spellings(rows, entry.sequence).any(other => other.version <= device)
}

// This doesn't go by the model, which could leave out the same emoji as the package.
test "no name is given for an emoji or a fallback that the device has" (draws: List<Draw>) {
  rows = drawn_rows(draws)
  known = Table(rows)
  device = Version(each(0, 1))
  for shown in rows.filter(entry => has_a_spelling(rows, entry, device)) {
    for entry in rows {
      if entry == shown or entry.fallback == :emoji(shown.sequence) {
        expect without_selectors(known.for_device(entry.sequence, device))
          == without_selectors(if entry.version > device { shown.sequence } else { entry.sequence })
      }
    }
  }
}

const heads: List<Text> = [long_head, short_head, "🙂\u{fe0f}\u{200d}↔"]

// Every row that `heads[at]` could have, by its fallback and whether version 0 has it.
fn head_rows(at: Int) -> List<Entry> {
  var fallbacks: List<Fallback> = [:automatic, :name, :emoji("👎"), :emoji("🫨")]
  for head in heads { fallbacks.push(:emoji(head)) }

  var rows = List<Entry>()
  for fallback in fallbacks {
    for version in 0..2 {
      rows.push(row(heads[at], "n{at}", F64(version), fallback: fallback))
    }
  }

  rows
}

// What a head may become, and an emoji that may become a head.
fn around_heads() -> List<Entry> {
  [row("🙂", "smile", 0), row("👎", "-1", 0), row("🫨", "shaking", fallback: :emoji(short_head))]
}

test "each emoji gets the closest substitute, whatever fallbacks its three spellings have" {
  listed: List<Entry> = [each(head_rows(0)), each(head_rows(1)), each(head_rows(2))]
  expect_plain_substitutes(listed + around_heads(), Version(0))
}

// This doesn't go by the model either.
test "if one spelling falls back to its name or another emoji, none is simplified" {
  listed: List<Entry> = [
    Entry { ..each(head_rows(0)), tones: Version(1) },
    each(head_rows(1)),
    each(head_rows(2)),
  ]

  if not listed.any(entry => entry.fallback is :name | :emoji("👎" | "🫨")) { return }

  known = Table(listed + around_heads())
  for text in heads + ["{long_head}\u{fe0f}", "🙂🏽\u{200d}↔", "🫨"] {
    expect known.for_device(text, Version(0)) != "🙂"
  }
}
