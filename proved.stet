// Laws about several calls of the package. This file is only here for its proofs.
import ./emoji { Entry, Origin, Table, Tone, Version }
import ./src/clashes
import ./src/downgrade
import ./src/emoticons { Emoticons }
import ./src/entry { has_alias_like, needs_capitals, spells_alias }
import ./src/names { Names }
import ./src/proofs/capitals { are_alike }
import ./src/proofs/points { first_point, is_space_point }
import ./src/sequences
import ./src/tones { Tones, is_form_of, is_toned_row, suffix, toned }

// The other claims ask the table for an entry's version and fallback, so those must be the row's.
pub proof fn every_row_is_found_as_it_was_given(rows: [Entry], entry: Entry, alias: Text) {
  require rows.has(entry), entry.aliases.has(alias)
  claim if Table(rows) returns emojis {
    emojis.find(entry.sequence) == entry and emojis.named(alias) == entry
  }
}

// Its own row is found if it has one, by the law above.
pub proof fn every_toned_form_is_found(rows: [Entry], entry: Entry, tone: Tone, form: Str) {
  require rows.has(entry), entry.tones is not none, form == toned(entry.sequence, tone)
  claim if Table(rows) returns emojis { emojis.origin_of(form) == Origin { base: entry, tone } }
  claim if Table(rows) returns emojis and not rows.any(row => row.sequence == form) {
    emojis.find(form) is some(row) and row.sequence == form and is_toned_row(row, entry)
  }
}

// No entry, name or emoticon comes from anywhere but the rows and their toned forms.
pub proof fn a_table_has_only_its_rows(rows: [Entry], word: Text) {
  claim if Table(rows) returns emojis and emojis.find(word) is some(found) {
    rows.has(found) or any entry in rows { is_toned_row(found, entry) }
  }

  claim if Table(rows) returns emojis and emojis.origin_of(word) is some(origin) {
    rows.has(origin.base)
      and origin.base.tones is not none
      and emojis.find(word) is some(found)
      and found.sequence == toned(origin.base.sequence, origin.tone)
  }

  claim if Table(rows) returns emojis and not any entry in rows { has_alias_like(entry, word) } {
    emojis.named(word) is none and emojis.names.sequence_of(word) is none
  }

  claim if Table(rows) returns emojis and not rows.any(entry => entry.emoticons.has(word)) {
    emojis.emoticons.meaning(word) is none
  }
}

pub proof fn names_and_back_restores_the_text(emojis: Table, text: Str) {
  claim if emojis.to_names(text) returns named and emojis.to_emoji(named) returns restored {
    restored == text
  }
}

pub proof fn an_emoji_becomes_its_first_alias(rows: [Entry], entry: Entry) {
  require rows.has(entry)
  claim if Table(rows) returns emojis and emojis.to_names(entry.sequence) returns named {
    named == ":{entry.aliases[0]}:"
  }
}

// This holds for every row, so no name can mean two emoji.
pub proof fn a_name_becomes_its_own_emoji(
  rows: [Entry],
  entry: Entry,
  alias: Text,
  typed: Text,
  name: Str,
) {
  require spells_alias(rows, entry, alias, typed), name == ":{typed}:"
  claim if Table(rows) returns emojis { emojis.named(typed) == entry }
  claim if Table(rows) returns emojis and emojis.to_emoji(name) returns converted {
    converted == entry.sequence
  }

  if Table(rows) returns emojis {
    emojis.names.capitals_are_read(rows, entry, alias, typed)
    emojis.names.lone_name_is_read(typed, entry.sequence)
  }
}

// The table never guesses which of two emoji was meant.
pub proof fn capitals_that_tell_emoji_apart_have_to_match(
  rows: [Entry],
  entry: Entry,
  alias: Text,
  typed: Text,
) {
  require rows.has(entry), entry.aliases.has(alias), needs_capitals(rows, entry, alias)
  require are_alike(typed, alias), not rows.any(row => row.aliases.has(typed))
  claim if Table(rows) returns emojis {
    emojis.named(typed) is none and emojis.names.sequence_of(typed) is none
  }

  if Table(rows) returns emojis { emojis.names.capitals_are_read(rows, entry, alias, typed) }
}

// A word between colons isn't converted if it's no name, or if it's escaped.
pub proof fn an_unconverted_word_keeps_its_capitals(emojis: Table, word: Str, text: Str) {
  require not word.has(':'), not word.has('\\')
  require text == if emojis.names.sequence_of(word) is none { ":{word}:" } else { ":\\{word}:" }
  claim if emojis.to_emoji(text) returns converted { converted == ":{word}:" }

  emojis.names.lone_word_is_kept(word)
}

pub proof fn a_toned_name_becomes_its_own_emoji_in_that_tone(
  rows: [Entry],
  entry: Entry,
  alias: Text,
  typed: Text,
  tone: Tone,
  typed_suffix: Str,
  name: Str,
) {
  require spells_alias(rows, entry, alias, typed), entry.tones is not none
  require are_alike(typed_suffix, suffix(tone)), name == ":{typed}:{typed_suffix}"
  claim if Table(rows) returns emojis and emojis.to_emoji(name) returns converted {
    converted == toned(entry.sequence, tone) and sequences.is_whole(converted)
  }

  if Table(rows) returns emojis {
    emojis.names.capitals_are_read(rows, entry, alias, typed)
    emojis.names.lone_toned_name_is_read(typed, entry.sequence, tone, typed_suffix)
  }
}

pub proof fn a_toned_form_becomes_its_first_toned_name(
  rows: [Entry],
  entry: Entry,
  tone: Tone,
  form: Str,
) {
  require rows.has(entry), entry.tones is not none, form == toned(entry.sequence, tone)
  require not rows.any(row => row.sequence == form)
  claim if Table(rows) returns emojis and emojis.to_names(form) returns named {
    named == toned_name(entry.aliases[0], tone)
  }

  if Table(rows) returns emojis {
    emojis.names.lone_sequence_is_named(form, toned_name(entry.aliases[0], tone))
  }
}

spec fn toned_name(alias: [u8], tone: Tone) -> [u8] { [':'] + alias + [':'] + suffix(tone) }

spec fn is_given(rows: [Entry], sequence: [u8]) -> Bool {
  any entry in rows { entry.sequence == sequence or is_form_of(sequence, entry) }
}

// A text with none of the table's emoji or names passes through, even if an emoji that the table
// knows is a part of one that it doesn't. So nothing in it is escaped.
pub proof fn other_text_passes_through(rows: [Entry], text: Str) {
  claim if Table(rows) returns emojis
      and not emojis.names.sees_name(text)
      and sequences.find_all(text) returns spans
      and every span in spans { not is_given(rows, text[span.start..span.end]) } {
    emojis.to_names(text) == text and emojis.to_emoji(text) == text
  }

  if Table(rows) returns emojis
      and not emojis.names.sees_name(text)
      and sequences.find_all(text) returns spans
      and every span in spans { not is_given(rows, text[span.start..span.end]) } {
    emojis.names.nameless_text_is_only_escaped(text, spans, 0)
    emojis.names.other_text_is_kept(text)
  }
}

// This holds for every row, so no emoticon can mean two emoji.
pub proof fn an_emoticon_becomes_its_own_emoji(rows: [Entry], entry: Entry, typed: Text) {
  require rows.has(entry), entry.emoticons.has(typed)
  claim if Table(rows) returns emojis and emojis.convert_emoticons(typed) returns converted {
    converted == entry.sequence
  }
}

// A program may make both conversions, so each has to be safe for the other's words too.
pub proof fn no_name_is_misread_as_an_emoticon(
  rows: [Entry],
  entry: Entry,
  alias: Text,
  typed: Text,
  name: Text,
) {
  require spells_alias(rows, entry, alias, typed), name == ":{typed}:"
  claim if Table(rows) returns emojis and emojis.convert_emoticons(name) returns converted {
    converted == name or converted == entry.sequence
  }

  if Table(rows) returns emojis {
    emojis.names.capitals_are_read(rows, entry, alias, typed)
    clashes.name_is_not_misread(rows, emojis.names, emojis.emoticons, entry, alias, typed, name)
  }
}

pub proof fn no_toned_name_is_misread_as_an_emoticon(
  rows: [Entry],
  entry: Entry,
  alias: Text,
  typed: Text,
  tone: Tone,
  typed_suffix: Str,
  name: Text,
) {
  require spells_alias(rows, entry, alias, typed), entry.tones is not none
  require are_alike(typed_suffix, suffix(tone)), name == ":{typed}:{typed_suffix}"
  claim if Table(rows) returns emojis and emojis.convert_emoticons(name) returns converted {
    converted == name or converted == toned(entry.sequence, tone)
  }

  if Table(rows) returns emojis {
    emojis.names.capitals_are_read(rows, entry, alias, typed)
    clashes.toned_name_is_not_misread(
      rows, emojis.names, emojis.emoticons, entry, alias, typed, tone, typed_suffix, name,
    )
  }
}

pub proof fn no_emoticon_is_misread_as_a_name(rows: [Entry], entry: Entry, typed: Text) {
  require rows.has(entry), entry.emoticons.has(typed)
  claim if Table(rows) returns emojis and emojis.to_emoji(typed) returns converted {
    converted == typed or converted == entry.sequence
  }
}

// A refused table can't be asked what it would convert, so this asks its two halves.
pub proof fn only_a_table_that_clashes_is_refused_for_it(rows: [Entry]) {
  claim if Table(rows) fails :clash(_, _) {
    Names(rows, Tones(rows)) returns names
      and Emoticons(rows) returns emoticons
      and not clashes.is_free_of_clashes(rows, names, emoticons)
  }
}

// A word, a time or an address, in any script, only changes if it's an emoticon from its first
// character on, with nothing after that but the punctuation that ends a phrase.
pub proof fn nothing_is_converted_inside_a_word(rows: [Entry], word: Str) {
  require every at in 0..word.size { not is_space_point(first_point(word.bytes[at..])) }
  claim if Table(rows) returns emojis
      and emojis.convert_emoticons(word) returns converted
      and converted != word {
    any entry in rows {
      any typed in entry.emoticons {
        word.starts_with(typed)
          and every byte in word.bytes[typed.size..] { byte is '.' | ',' | '!' | '?' | ')' }
      }
    }
  }

  if Table(rows) returns emojis { emojis.emoticons.word_is_kept_or_whole(word) }
}

// What the device gets is scanned afresh, so this also rules out an emoji that's formed by a merge,
// or that comes in a name. The second test goes by the rows, and not by the table's own lookup.
pub proof fn a_device_gets_nothing_too_new(rows: [Entry], text: Str, device: Version) {
  claim if Table(rows) returns emojis
      and emojis.for_device(text, device) returns sent
      and emojis.scan(sent) returns all {
    every found in all { not (found.entry is some(entry) and entry.version > device) }
  }

  claim if Table(rows) returns emojis
      and emojis.for_device(text, device) returns sent
      and sequences.find_all(sent) returns spans {
    every span in spans {
      every entry in rows {
        entry.sequence != sent[span.start..span.end] or entry.version <= device
      }
    }
  }

  if Table(rows) returns emojis
      and emojis.for_device(text, device) returns sent
      and sequences.find_all(sent) returns spans {
    downgrade.nothing_sent_is_too_new(emojis.catalog, device, text, sent, spans)
  }
}

// This goes by the rows too. A toned form that has a row of its own is covered by the law above.
pub proof fn a_device_gets_no_toned_form_too_new(
  rows: [Entry],
  entry: Entry,
  tone: Tone,
  form: Str,
  text: Str,
  device: Version,
) {
  require rows.has(entry), entry.tones is some(version) and version > device
  require form == toned(entry.sequence, tone), not rows.any(row => row.sequence == form)
  claim if Table(rows) returns emojis
      and emojis.for_device(text, device) returns sent
      and sequences.find_all(sent) returns spans {
    every span in spans { sent[span.start..span.end] != form }
  }

  every_toned_form_is_found(rows, entry, tone, form)
  if Table(rows) returns emojis
      and emojis.for_device(text, device) returns sent
      and sequences.find_all(sent) returns spans {
    downgrade.nothing_sent_is_too_new(emojis.catalog, device, text, sent, spans)
  }
}
