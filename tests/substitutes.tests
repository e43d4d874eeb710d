// Which emoji stands in for one that's too new, compared with substitute_model.tests.
import emoji { Entry, Fallback, Table, Version }
import ./helpers { row }
import ./sample { long_head, short_head }
import ./substitute_model {
  Draw, drawn_rows, plain_substitute, related, spellings, without_selectors,
}

fn expect_plain_substitutes(rows: [Entry], device: Version) {
  known = Table(rows)
  for entry in rows {
    expected = if entry.version <= device {
      entry.sequence
    } else {
      plain_substitute(rows, entry, device) else ":{entry.aliases[0]}:"
    }

    expect known.for_device(entry.sequence, device) == expected
  }
}

test "each emoji gets the closest substitute, in a drawn table" (draws: List<Draw>) {
  expect_plain_substitutes(drawn_rows(draws), Version(each(0, 1)))
}

test "each emoji gets the closest substitute, whichever of its forms the device has" {
  shown = each(0..1 << 10)
  var rows = List<Entry>()
  for at, sequence in related {
    rows.push(row(sequence, "n{at}", F64(1 - ((shown >> at) & 1))))
  }

  expect_plain_substitutes(rows, Version(0))
}

// Whether the device has `entry`'s emoji in some spelling, and the table asks for nothing else.
fn has_a_spelling(rows: [Entry], entry: Entry, device: Version) -> Bool {
  entry.fallback is :automatic
    and spellings(rows, entry.sequence).any(other => other.version <= device)
}

// This doesn't go by the model, which could leave out the same emoji as the package.
test "no name is given for an emoji or a fallback that the device has" (draws: List<Draw>) {
  rows = drawn_rows(draws)
  known = Table(rows)
  device = Version(each(0, 1))
  for shown in rows.filter(entry => has_a_spelling(rows, entry, device)) {
    for entry in rows {
      if entry == shown or entry.fallback == :emoji(shown.sequence) {
        expect without_selectors(known.for_device(entry.sequence, device))
          == without_selectors(if entry.version > device { shown.sequence } else { entry.sequence })
      }
    }
  }
}

const heads: List<Text> = [long_head, short_head, "🙂\u{fe0f}\u{200d}↔"]

// Every row that `heads[at]` could have, by its fallback and whether version 0 has it.
fn head_rows(at: Int) -> List<Entry> {
  var fallbacks: List<Fallback> = [:automatic, :name, :emoji("👎"), :emoji("🫨")]
  for head in heads { fallbacks.push(:emoji(head)) }

  var rows = List<Entry>()
  for fallback in fallbacks {
    for version in 0..2 {
      rows.push(row(heads[at], "n{at}", F64(version), fallback: fallback))
    }
  }

  rows
}

// What a head may become, and an emoji that may become a head.
fn around_heads() -> List<Entry> {
  [row("🙂", "smile", 0), row("👎", "-1", 0), row("🫨", "shaking", fallback: :emoji(short_head))]
}

test "each emoji gets the closest substitute, whatever fallbacks its three spellings have" {
  listed: List<Entry> = [each(head_rows(0)), each(head_rows(1)), each(head_rows(2))]
  expect_plain_substitutes(listed + around_heads(), Version(0))
}

// This doesn't go by the model either.
test "if one spelling falls back to its name or another emoji, none is simplified" {
  listed: List<Entry> = [
    Entry { ..each(head_rows(0)), tones: Version(1) },
    each(head_rows(1)),
    each(head_rows(2)),
  ]

  if not listed.any(entry => entry.fallback is :name | :emoji("👎" | "🫨")) { return }

  known = Table(listed + around_heads())
  for text in heads + ["{long_head}\u{fe0f}", "🙂🏽\u{200d}↔", "🫨"] {
    expect known.for_device(text, Version(0)) != "🙂"
  }
}
