// The rows that a user supplies, and what can be wrong with them.
import json { Json }
import ./proofs/capitals { are_alike }
import ./sequences
import ./version { Version }

pub data Entry {
  // One whole emoji.
  sequence: Text,

  // Its names, without colons. All of them are read, and the first is the one that's written.
  aliases: List<Text>,

  // The version in which it appeared.
  version: Version,

  // What people type for it in punctuation, such as ":)".
  emoticons: List<Text> = [],

  fallback: Fallback = :automatic,

  // The version in which its skin tones appeared. With that, it also stands for five toned forms.
  tones: Version? = none,
}

pub Entry is Json

// Whether no two rows have the same sequence.
pub spec fn are_distinct(rows: [Entry]) -> Bool {
  every j in 0..rows.size {
    every i in 0..j { rows[i].sequence != rows[j].sequence }
  }
}

// Whether one of the entry's aliases differs from `word` at most in capitals.
pub spec fn has_alias_like(entry: Entry, word: [u8]) -> Bool {
  any alias in entry.aliases { are_alike(word, alias) }
}

// Whether the table uses the capitals of this alias of `entry` to tell it from another emoji.
pub spec fn needs_capitals(rows: [Entry], entry: Entry, alias: [u8]) -> Bool {
  any other in rows {
    other.sequence != entry.sequence and has_alias_like(other, alias)
  }
}

// Whether `typed` is a way to write this alias of `entry`.
pub spec fn spells_alias(rows: [Entry], entry: Entry, alias: Text, typed: [u8]) -> Bool {
  rows.has(entry)
    and entry.aliases.has(alias)
    and (typed == alias or (are_alike(typed, alias) and not needs_capitals(rows, entry, alias)))
}

// Whether the entry has a name to write, with no emoji in it.
pub spec fn has_plain_name(entry: Entry) -> Bool {
  entry.aliases.size > 0 and sequences.has_none(entry.aliases[0])
}

// What a device gets in place of an emoji that's too new for it.
// - `automatic` is a spelling with more or fewer U+FE0F that the device has, or else such a
//   spelling's fallback. Failing both, it's the same emoji without its skin tones or its last
//   joined parts, or else its name.
// - `emoji` is another sequence in the table. If that's too new as well, its own fallback applies.
// - `name` is its name, for when a simpler emoji would mislead.
pub type Fallback = automatic | emoji(Text) | name

// Each case holds the sequence or the words that are at fault.
pub type TableError =
  | not_one_sequence(Text)
  | repeated_sequence(Text)
  | no_alias(Text)
  | invalid_alias(Text)
  | ambiguous_alias(Text)
  | invalid_emoticon(Text)
  | ambiguous_emoticon(Text)
  | unknown_fallback(Text)
  | clash(alias: Text, emoticon: Text)
  | tones_too_old(Text)
  | cannot_take_tones(Text)
  | repeated_toned_form(Text)
  | reserved_alias(Text)

pub TableError is Shown {
  fn text(self) -> Text {
    match self {
      :not_one_sequence(text) => "\"{text}\" isn't one whole emoji"
      :repeated_sequence(sequence) => "{sequence} has more than one entry"
      :no_alias(sequence) => "{sequence} has no alias"
      :invalid_alias(alias) => {
        "the alias \"{alias}\" is empty, or has a colon, backslash, emoji or symbol"
      }
      :ambiguous_alias(alias) => "the alias \"{alias}\" belongs to two emoji"
      :invalid_emoticon(text) => "the emoticon \"{text}\" is empty, or has a space at one end"
      :ambiguous_emoticon(text) => "the emoticon \"{text}\" belongs to two emoji"
      :unknown_fallback(sequence) => "the fallback \"{sequence}\" isn't in the table"
      :clash(alias, emoticon) => "the alias \"{alias}\" clashes with the emoticon \"{emoticon}\""
      :tones_too_old(sequence) => "the tones of {sequence} are older than its version"
      :cannot_take_tones(sequence) => {
        "{sequence} can't take tones, since it's a keycap, begins with a flag letter or has a tone"
      }
      :repeated_toned_form(form) => "two entries give the toned form {form}"
      :reserved_alias(alias) => "the alias \"{alias}\" can only belong to that skin tone by itself"
    }
  }
}
