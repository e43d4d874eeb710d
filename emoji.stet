// Converts between emoji and the short names that people type, using a table that you supply.
//
// A joined sequence, a flag, a keycap or an emoji with a skin tone is always one unit. If the table
// doesn't give it whole, by a row or by a row's `tones`, it passes through as it is.
//
// A name is converted wherever it stands, even inside a word or an address, so `to_emoji` turns
// "example.com/a:wave:b" into "example.com/a👋b". To keep a name as text, escape it with a
// backslash after its first colon: "example.com/a:\wave:b" comes out as "example.com/a:wave:b".

pub module

// Messages come from strangers, so no text may put an index out of range or inside a character.
must only panic explicitly

import json
import ./src/catalog { Catalog }
import ./src/clashes
import ./src/downgrade
import ./src/emoticons { Emoticons }
import ./src/entry as entries
import ./src/names { Names }
import ./src/sequences
import ./src/tones as skin_tones { Tones, toned_rows }
import ./src/version as versions

pub type Entry = entries.Entry
pub type Fallback = entries.Fallback
pub type Origin = skin_tones.Origin
pub type TableError = entries.TableError
pub type Tone = skin_tones.Tone
pub type Version = versions.Version

// A table that has been checked and indexed. Build it once, and use it for every message.
pub type Table {
  internal readonly catalog: Catalog,
  internal readonly names: Names,
  internal readonly emoticons: Emoticons,
}
  // So a name that an older device gets can't bring an emoji with it.
  claim @catalog.has_plain_names()

// An emoji in a text. `start` counts bytes, and `entry` is none if the table doesn't know it.
// `entry` and `origin` are what `find` and `origin_of` return for it.
pub data Found { start: Size, sequence: Str, entry: read Entry?, origin: read Origin? = none }

// Refuses a table that would make a conversion ambiguous, or has a row that could never be used.
// That includes a clash, where `convert_emoticons` would turn a name, or `to_emoji` an emoticon,
// into anything but its own emoji.
pub fn Table.new(rows: [Entry]) -> Table fails TableError {
  tones = Tones(rows)
  catalog = Catalog(rows, toned_rows(rows))
  emojis = Table { catalog, names: Names(rows, tones), emoticons: Emoticons(rows) }
  clashes.check(rows, emojis.names, emojis.emoticons)
  emojis
}

// Reads a JSON array of objects that have Entry's fields. Any other field is refused, since a
// misspelled one would be lost without a word.
pub fn Table.from_json(source: [u8]) -> Table fails json.Error | TableError {
  Table(json.decode_strict<List<Entry>>(source))
}

// Returns the entry for one whole emoji, even if it has more or fewer U+FE0F than the table's.
// A toned form with no row of its own is found as the row that it counts as, which has its entry's
// first alias, and `tones` as its version.
pub fn Table.find(self, sequence: Str) -> read Entry? {
  from self

  @catalog.find(sequence)
}

// If the emoji that `find` returns is a toned form, returns its tone and the entry it comes from.
pub fn Table.origin_of(self, sequence: Str) -> read Origin? {
  from self

  @names.origin_of(@find(sequence))
}

// Returns the entry that has this alias, which is given without colons. Its capitals count only
// where they do for `to_emoji`.
pub fn Table.named(self, alias: Str) -> read Entry? {
  from self

  @find(try @names.sequence_of(alias))
}

// Returns every emoji in `text`, known or not, in order. A sign that's shown as text, such as © or
// °, counts only if the table lists it that way.
pub fn Table.scan(self, text: Str) -> List<Found> {
  // Each is one of the text's whole sequences, with that sequence's own entry.
  claim if sequences.find_all(text) returns spans {
    every each in result {
      each.entry == @find(each.sequence) and any span in spans {
        each.start == span.start and each.sequence == text[span.start..span.end]
      }
    }
  }

  claim every each in result { each.origin == @origin_of(each.sequence) }

  // None is left out but a text sign that isn't listed, and none is repeated or out of order.
  claim if sequences.find_all(text) returns spans {
    every span in spans {
      result.any(each => each.start == span.start)
        or (@find(text[span.start..span.end]) is none
          and sequences.is_text_sign(text[span.start..span.end]))
    }
  }

  claim every i in 1..result.size { result[i - 1].start < result[i].start }

  var found = List<Found>()
  for span in sequences.find_all(text) {
    sequence = text[span.start..span.end]
    entry = @find(sequence)
    if entry is none and sequences.is_text_sign(sequence) { continue }

    // `@origin_of(sequence)` would look the entry up a second time.
    found.push(Found { start: span.start, sequence, entry, origin: @names.origin_of(entry) })
  }

  found
}

// Replaces each emoji that's spelled as in the table with its first alias, as in ":wave:", and
// each toned form with a suffix too, as in ":wave::skin-tone-4:". If the text already has something
// that would be read as a name or a suffix, that's escaped, as in ":\wave:". So `to_emoji`, with
// the same table, always restores the text.
pub fn Table.to_names(self, text: Str) -> Text {
  claim result == @names.encoded(text, 0, 0, false)

  @names.encode(text)
}

// Replaces each ":alias:" with its emoji, and each ":\alias:" with ":alias:". A name that isn't in
// the table is left as it is. If its entry has `tones`, a name may be followed directly by one
// suffix, from ":skin-tone-2:" to ":skin-tone-6:".
//
// The letters A to Z count as a to z, in a name and in a suffix. But if two emoji have aliases that
// differ only in those capitals, these aliases are read only as the table spells them.
pub fn Table.to_emoji(self, text: Str) -> Text {
  claim result == @names.decoded(text)

  @names.decode(text)
}

// Replaces each emoticon that stands alone with its emoji. It has to follow whitespace or begin the
// text, and only . , ! ? and ) may come between it and the next whitespace or the end. The
// conversion can't be undone, which is why `to_emoji` doesn't do it.
//
// While a parenthesis is open, an emoticon is left alone if it begins with a ")", or has only
// letters, digits or characters outside ASCII before its first ")". That keeps "(see you at 8)" and
// "(so sad )-: really)". Any other is converted, even the "XD" in "(made in Adobe XD)".
pub fn Table.convert_emoticons(self, text: Str) -> Text {
  claim result == @emoticons.converted(text, 0, 0)

  @emoticons.convert(text)
}

// Rewrites `text` for a device that shows emoji up to the version `device`. Each newer emoji
// becomes a simpler one that the device has, or else its name (see Fallback). The result is for
// showing and not for storing, so nothing in it is escaped.
pub fn Table.for_device(self, text: Str, device: Version) -> Text {
  claim downgrade.is_safe_rewrite(@catalog, device, text, result, [])

  downgrade.rewrite(@catalog, text, device)
}
