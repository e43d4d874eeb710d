// Compares a table that uses `tones` with one that lists each toned form at its end.
import emoji { Entry, Table, Version }
import unicode
import ./helpers { row }
import ./substitute_model { Draw, drawn_rows, related }

const modifiers = "🏻🏼🏽🏾🏿"

fn plain_forms(base: Str) -> List<Text> {
  modifiers.char_list().map(modifier => {
    var chars = base.char_list()
    if chars.get(1) == '\u{fe0f}' { chars[1] = modifier } else { chars.insert(1, modifier) }
    Text.from_chars(chars)
  })
}

// Two rows can't share an alias, so each form's is its entry's with some "+" after it.
fn with_forms_listed(rows: [Entry]) -> List<Entry> {
  var listed = rows.map(entry => Entry { ..entry, tones: none })
  for entry in rows {
    version = entry.tones else continue
    for at, sequence in plain_forms(entry.sequence) {
      if rows.any(other => other.sequence == sequence) { continue }
      listed.push(Entry { sequence, aliases: [entry.aliases[0] + "+".repeat(at + 1)], version })
    }
  }

  listed
}

// Gives tones to three in four of the rows that can have them.
fn with_drawn_tones(take rows: List<Entry>, delays: [u8]) -> List<Entry> {
  var forms = Set<Text>()
  for at in 0..rows.size {
    edit entry = rows[at]
    delay = Int(delays[at] % 4)
    has_tone = entry.sequence.char_list().any(char => modifiers.char_list().has(char))
    if delay < 3 and not has_tone and forms.add(plain_forms(entry.sequence)[0]) {
      entry.tones = Version(entry.version.major + delay)
    }
  }

  rows
}

test "a toned form counts as a row at the end of the table" (draws: List<Draw>, delays: [u8; 12]) {
  rows = with_drawn_tones(drawn_rows(draws), delays)
  listed_rows = with_forms_listed(rows)
  known = Table(rows)
  listed = Table(listed_rows)
  for sequence in related + listed_rows.map(entry => entry.sequence) {
    for text in [sequence, sequence + "\u{fe0f}", sequence.replace("\u{fe0f}", "")] {
      expect known.find(text)?.sequence == listed.find(text)?.sequence
      expect known.find(text)?.version == listed.find(text)?.version
      expect known.to_emoji(known.to_names(text)) == text
      for major in 0..4 {
        device = Version(major)
        expect known.for_device(text, device) == listed.for_device(text, device).replace("+", "")
      }
    }
  }
}

test "every symbol of Unicode but a flag letter can take tones, and stays one emoji" {
  for point in 0..0x2_0000 {
    char = Char.of(u32(point)) else continue
    if unicode.category(char) != :other_symbol or char is '🇦'..='🇿' { continue }
    base = "{char}\u{fe0f}\u{200d}🚀"
    known = Table([row(base, "x", tones: 1)])
    for at, form in plain_forms(base) {
      expect known.to_emoji(":x::skin-tone-{at + 2}:") == form
      expect known.scan(form).map(found => found.origin?.tone) == [at + 2]
    }
  }
}
