// Works out the toned forms that the entries with `tones` stand for.
part proofs/tones

import ./entry { Entry, TableError }
import ./sequences

// A skin tone, numbered as in ":skin-tone-4:".
pub type Tone = Int where 2 <= it <= 6

pub table modifier(tone: Tone) -> Str {
  2 => "🏻"
  3 => "🏼"
  4 => "🏽"
  5 => "🏾"
  6 => "🏿"
}

// What stands between the colons of the tone's suffix.
pub table suffix_word(tone: Tone) -> Str {
  2 => "skin-tone-2"
  3 => "skin-tone-3"
  4 => "skin-tone-4"
  5 => "skin-tone-5"
  6 => "skin-tone-6"
}

pub fn read_suffix_word(word: Str) -> Tone? {
  claim result == tone_named(word)

  for tone in 2..7 {
    if word == suffix_word(tone) { return tone }
  }

  none
}

// The tone goes after the first character, in place of a U+FE0F there.
pub fn with_tone(base: Str, tone: Tone) -> Text {
  claim result == toned(base, tone)

  var rest = base
  _ = rest.next_char()
  "{base[..base.size - rest.size]}{modifier(tone)}{rest.trim_prefix("\u{fe0f}")}"
}

// What a toned form is made from. Its `base` is the sequence of an entry with `tones`.
pub data Origin { base: Text, tone: Tone }

pub type Tones { bases: Set<Text>, origin_by_form: Map<Text, Origin> }

pub fn Tones.new(rows: [Entry]) -> Tones {
  claim never fails TableError.clash(_, _)

  var tones = Tones { bases: Set(), origin_by_form: Map() }
  for entry in rows {
    version = entry.tones else continue
    if version < entry.version { fail TableError.tones_too_old(entry.sequence) }
    tones.add(entry.sequence)
  }

  tones
}

fn Tones.add(edit self, base: Str) {
  if not sequences.can_take_tone(base) { fail TableError.cannot_take_tones(base) }

  @bases.add(base)
  for tone in 2..7 {
    form = with_tone(base, tone)
    if @origin_by_form.has(form) { fail TableError.repeated_toned_form(form) }
    @origin_by_form[form] = Origin { base, tone }
  }
}

pub fn Tones.are_used(self) -> Bool { not @bases.is_empty() }

// Whether this is the sequence of an entry with `tones`.
pub fn Tones.is_base(self, sequence: Str) -> Bool { @bases.has(sequence) }

// `form` has to be spelled exactly.
pub fn Tones.origin_of(self, form: Str) -> read Origin? {
  from self

  @origin_by_form.get(form)
}

// Returns the row that each toned form counts as. Its alias is only for a device that needs a name.
pub fn toned_rows(rows: [Entry]) -> List<Entry> {
  var implied = List<Entry>()
  for entry in rows {
    version = entry.tones else continue
    for tone in 2..7 {
      sequence = with_tone(entry.sequence, tone)
      implied.push(Entry { sequence, aliases: entry.aliases.first_items(1), version })
    }
  }

  implied
}
