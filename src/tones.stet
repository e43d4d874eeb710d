// Works out the toned forms that the entries with `tones` stand for.
part proofs/tones

import ./entry { Entry, TableError }
import ./sequences

// A skin tone, numbered as in ":skin-tone-4:".
pub type Tone = Int where 2 <= it <= 6

pub const lightest: Tone = 2
pub const darkest: Tone = 6

pub table modifier(tone: Tone) -> Str {
  2 => "🏻"
  3 => "🏼"
  4 => "🏽"
  5 => "🏾"
  6 => "🏿"
}

// What stands between the colons of the tone's suffix.
table suffix_word(tone: Tone) -> Str {
  2 => "skin-tone-2"
  3 => "skin-tone-3"
  4 => "skin-tone-4"
  5 => "skin-tone-5"
  6 => "skin-tone-6"
}

// The size of every suffix, with its colons.
pub const suffix_size = ":skin-tone-4:".size

// Reads a suffix's word in any capitals.
pub inline fn read_suffix_word(word: Str) -> Tone? {
  claim result == tone_named(word)

  digit = try word.bytes.last()
  if not word.bytes[..word.size - 1].equals_no_case_ascii("skin-tone-") { return none }
  Tone.of(Int(digit) - '0')
}

// Returns a name such as ":wave::skin-tone-4:".
pub fn toned_name(alias: Str, tone: Tone) -> Text {
  var name = ""
  add_toned_name(edit name, alias, tone)
  name
}

pub inline fn add_toned_name(edit out: Text, alias: Str, tone: Tone) {
  claim out == old out + ([':'] + alias.bytes + [':'] + suffix(tone))

  out.add(":{alias}::{suffix_word(tone)}:")
}

pub fn with_tone(base: Str, tone: Tone) -> Text {
  claim result == toned(base, tone)

  var form = ""
  add_with_tone(edit form, base, tone)
  form
}

// The tone goes after the first character, in place of a U+FE0F there.
pub fn add_with_tone(edit out: Text, base: Str, tone: Tone) {
  claim out == old out + toned(base, tone)

  var rest = base
  _ = rest.next_char()
  out.add("{base[..base.size - rest.size]}{modifier(tone)}{rest.trim_prefix("\u{fe0f}")}")
}

// What a toned form is made from. Its `base` is the entry that has `tones`.
pub data Origin { base: Entry, tone: Tone }

pub type Tones { bases: Set<Text>, origin_by_form: Map<Text, Origin> }
  claim every form, origin in @origin_by_form {
    form == toned(origin.base.sequence, origin.tone)
      and @bases.has(origin.base.sequence)
      and not sequences.starts_with_tone(origin.base.sequence)
  }

pub fn Tones.new(rows: [Entry]) -> Tones {
  // It has the forms of each entry with `tones`, and nothing else.
  claim if succeeds {
    every entry in rows { entry.tones is none or result.gives(entry) }
  }

  claim if succeeds {
    every _, origin in result.origin_by_form {
      rows.has(origin.base) and origin.base.tones is not none
    }
  }

  claim if succeeds {
    every base in result.bases {
      rows.any(entry => entry.sequence == base and entry.tones is not none)
    }
  }

  claim never fails TableError.clash(_, _)

  var tones = Tones { bases: Set(), origin_by_form: Map() }
  for at, entry in rows {
    // Adding an entry never takes a form from an earlier one.
    invariant every earlier in rows[..at] { earlier.tones is none or tones.gives(earlier) }

    version = entry.tones else continue
    if version < entry.version { fail TableError.tones_too_old(entry.sequence) }
    tones.add(entry)
  }

  tones
}

fn Tones.add(edit self, base: Entry) {
  // No other entry loses a form to it.
  claim if succeeds { @gives(base) }
  claim every other in old @bases { @bases.has(other) }
  claim every form, origin in old @origin_by_form { @origin_by_form.get(form) == origin }

  if not sequences.can_take_tone(base.sequence) { fail TableError.cannot_take_tones(base.sequence) }

  @bases.add(base.sequence)
  for tone in lightest..=darkest {
    invariant every earlier in lightest..tone {
      @origin(toned(base.sequence, earlier)) == Origin { base, tone: earlier }
    }

    form = with_tone(base.sequence, tone)
    if @origin_by_form.has(form) { fail TableError.repeated_toned_form(form) }
    @origin_by_form[form] = Origin { base, tone }
  }
}

pub fn Tones.are_used(self) -> Bool { not @bases.is_empty() }

// Whether this is the sequence of an entry with `tones`. This and `origin_of` are asked of every
// emoji in a text, so they cost a table with no tones neither a call nor a lookup.
pub inline fn Tones.is_base(self, sequence: Str) -> Bool { @are_used() and @bases.has(sequence) }

// `form` has to be spelled exactly.
pub inline fn Tones.origin_of(self, form: Str) -> read Origin? {
  from self

  if @origin_by_form.is_empty() { return none }
  @origin_by_form.get(form)
}

// Returns the row that each toned form counts as. Its alias is only for a device that needs a name.
pub fn toned_rows(rows: [Entry]) -> List<Entry> {
  claim every row in result {
    any entry in rows { is_toned_row(row, entry) }
  }

  claim every entry in rows {
    entry.tones is none or every tone: Tone {
      any row in result { row.sequence == toned(entry.sequence, tone) }
    }
  }

  var implied = List<Entry>()
  for entry in rows {
    version = entry.tones else continue
    for tone in lightest..=darkest {
      sequence = with_tone(entry.sequence, tone)
      implied.push(Entry { sequence, aliases: entry.aliases.first_items(1), version })
    }
  }

  implied
}
