// Converts between emoji and names such as ":wave:".
//
// Text that would be read as a name is escaped by a backslash after its first colon, so ":wave:"
// becomes ":\wave:", and that becomes ":\\wave:". With the backslash there, and not before the
// colon, no other backslash in a message ever has to change.
//
// An alias is read in any capitals from A to Z, unless two emoji have aliases that differ only in
// those. Such aliases are exact: each is read only as the table spells it.
//
// A base is an emoji whose entry has `tones`. Right after its name, and nowhere else, a suffix such
// as ":skin-tone-4:" is read as its tone. So only there is a suffix escaped, in the same way.
part proofs/names

import ./entry { Entry, TableError, are_distinct, has_plain_name, needs_capitals, spells_alias }
import ./proofs/capitals { alike_in_lowercase, are_alike }
import ./sequences
import ./tones { Origin, Tone, Tones, suffix_size }

// How the aliases that differ only in capitals are read. If they all belong to one emoji, the first
// of them stands for the rest.
type Reading = like(Text) | exact

pub type Names {
  sequence_by_alias: Map<Text, Text>,
  reading_by_lowercase: Map<Text, Reading>,
  longest_alias_size: Size,
  name_by_sequence: Map<Text, Text>,
  tones: Tones,
}
  claim every alias, _ in @sequence_by_alias { not alias.has(':') and not alias.has('\\') }

  // Each alias has a reading, and one that isn't exact gives the alias's own sequence.
  claim every alias, sequence in @sequence_by_alias {
    alias.size <= @longest_alias_size
      and @reading_by_lowercase.get(alias.lower_ascii()) is some(reading)
      and if reading is :like(first) { @sequence_by_alias.get(first) == sequence }
  }

  claim every lower, reading in @reading_by_lowercase {
    match reading {
      :like(first) => @sequence_by_alias.has(first) and first.lower_ascii() == lower
      :exact => has_two_sequences(@sequence_by_alias, lower)
    }
  }

  // The name that's written for a sequence is read as that sequence.
  claim every sequence, name in @name_by_sequence { @sequence_by_alias.get(name) == sequence }

  // So a name that's written after a base is never taken for a suffix, since a tone that follows an
  // emoji is a part of it.
  claim if @tones.are_used() {
    every alias, sequence in @sequence_by_alias {
      if tones.tone_named(alias) is some(tone) { sequence == tones.tone_bytes(tone) }
    }
  }

// `row_tones` are those of `rows`.
pub fn Names.new(rows: [Entry], take row_tones: Tones) -> Names {
  // Every alias is read as its own entry's sequence, so none can mean two.
  claim if succeeds {
    every entry in rows {
      every alias in entry.aliases { result.sequence_by_alias.get(alias) == entry.sequence }
    }
  }

  // Each entry is written as its first alias, and nothing else has a name or is one.
  claim if succeeds and are_distinct(rows) { result.writes_first_aliases(rows) }
  claim if succeeds {
    every sequence: Text {
      result.name_of(sequence) is none or rows.any(entry => entry.sequence == sequence)
    }
  }

  claim if succeeds {
    every alias, _ in result.sequence_by_alias { rows.any(entry => entry.aliases.has(alias)) }
  }

  claim if succeeds {
    every entry in rows { has_plain_name(entry) }
  }

  claim if succeeds { identical(result.tones, row_tones) }
  claim never fails TableError.clash(_, _)

  var names = Names {
    sequence_by_alias: Map(),
    reading_by_lowercase: Map(),
    longest_alias_size: 0,
    name_by_sequence: Map(),
    tones: row_tones,
  }

  for at, entry in rows {
    invariant every earlier in rows[..at] { has_plain_name(earlier) }

    // An older device may need the name, so there has to be one.
    if entry.aliases.is_empty() { fail TableError.no_alias(entry.sequence) }
    for count, alias in entry.aliases {
      invariant count == 0 or has_plain_name(entry)
      invariant every sequence, _ in names.name_by_sequence {
        any i in 0..at + min(count, 1) { rows[i].sequence == sequence }
      }

      invariant if are_distinct(rows) { names.writes_first_aliases(rows[..at + min(count, 1)]) }

      names.add(alias, entry.sequence)
    }
  }

  names
}

// A sequence's first alias becomes its name.
fn Names.add(edit self, alias: Str, sequence: Str) {
  if not is_valid_alias(alias) { fail TableError.invalid_alias(alias) }
  if @sequence_by_alias.get(alias) is some(other) and other != sequence {
    fail TableError.ambiguous_alias(alias)
  }

  if @tones.are_used()
      and tones.read_suffix_word(alias) is some(tone)
      and sequence != tones.modifier(tone) {
    fail TableError.reserved_alias(alias)
  }

  edit reading = @reading_by_lowercase.get_or_insert(alias.lower_ascii(), :like(alias))
  @sequence_by_alias[alias] = sequence
  if reading is :like(first) and @sequence_by_alias.get(first) != sequence { reading = :exact }
  @longest_alias_size = max(@longest_alias_size, alias.size)
  if not @name_by_sequence.has(sequence) { @name_by_sequence[sequence] = alias }
}

// A colon would end the name, a backslash would escape it, and an emoji would defeat its purpose.
fn is_valid_alias(alias: Str) -> Bool {
  claim if result { sequences.has_none(alias) }

  not (alias.is_empty() or alias.has(':') or alias.has('\\'))
    and sequences.find_all(alias).is_empty()
}

// Returns the sequence that `word` is read as, between two colons.
pub fn Names.sequence_of(self, word: Str) -> read Text? {
  from self
  claim result == @meaning(word)

  if @sequence_by_alias.get(word) is some(sequence) { return sequence }
  @sequence_by_alias.get(try @alias_like(word))
}

// If `found` is a toned form, returns the entry and the tone that its toned name is made from.
pub inline fn Names.origin_of(self, found: read Entry?) -> read Origin? {
  from self

  @tones.origin_of((try found).sequence)
}

// Whether this alias is read only as the table spells it.
pub fn Names.is_exact(self, alias: Str) -> Bool { @alias_like(alias) is none }

// Returns an alias that differs from `word` at most in capitals, and isn't exact.
fn Names.alias_like(self, word: Str) -> Str? {
  from self
  claim result == @first_like(word)

  // What stands between two colons is often whole sentences, which aren't worth copying.
  if word.size > @longest_alias_size { return none }
  :like(alias) = try @reading_by_lowercase.get(word.lower_ascii()) else return none
  alias
}

// Replaces each sequence that has a name, and escapes the text between them.
pub fn Names.encode(self, text: Str) -> Text {
  claim result == @encoded(text, 0, 0, false)
  claim @decoded(result) == text
  claim never panics
  claim terminates

  spans = sequences.find_all(text)
  proof encoded_reads_back(self, text, 0, 0, false)

  var out = "", done: Size = 0, is_after_base = false
  for at, span in spans {
    invariant out + @encoded(text, done, sequences.end_of_first(spans, at), is_after_base)
      == @encoded(text, 0, 0, false)

    // A toned form's own row comes first.
    sequence = text[span.start..span.end]
    if @name_by_sequence.get(sequence) is some(name) {
      @add_plain(edit out, text[done..span.start], is_after_base, is_before_name: true)
      out.add(":{name}:")
      is_after_base = @tones.is_base(sequence)
      done = span.end
    } else if @tones.origin_of(sequence) is some(origin)
        and @name_by_sequence.get(origin.base.sequence) is some(name) {
      @add_plain(edit out, text[done..span.start], is_after_base, is_before_name: true)
      tones.add_toned_name(edit out, name, origin.tone)
      is_after_base = false
      done = span.end
    }
  }

  @add_plain(edit out, text[done..], is_after_base, is_before_name: false)
  out
}

// Adds the text between two names.
inline fn Names.add_plain(
  self,
  edit out: Text,
  plain: Str,
  is_after_base: Bool,
  is_before_name: Bool,
) {
  claim out == old out + @written(plain, is_after_base, is_before_name)

  if is_after_base and leading_suffix(plain, is_before_name) is not none {
    out.add(`:\`)
    @add_escaped(edit out, plain[1..], is_before_name)
  } else {
    @add_escaped(edit out, plain, is_before_name)
  }
}

// If a name comes next, its first colon could close a word that `plain` leaves open, as in
// ":wave👋".
fn Names.add_escaped(self, edit out: Text, plain: Str, is_before_name: Bool) {
  claim out == old out + @escaped(plain, is_before_name)

  var rest = plain
  loop {
    invariant out + @escaped(rest, is_before_name) == old out + @escaped(plain, is_before_name)

    (before, after) = rest.cut(':')
    out.add(before)
    rest = after else return
    out.push(':')
    (word, closed) = rest.cut(':')
    if (closed is not none or is_before_name) and @resembles_alias(word) { out.push('\\') }
  }
}

// Replaces each name with its sequence, and removes one backslash from each escaped name or suffix.
pub fn Names.decode(self, text: Str) -> Text {
  claim result == @decoded(text)

  var out = "", rest = text
  loop {
    invariant out + @decoded(rest) == @decoded(text)

    (before, after) = rest.cut(':')
    out.add(before)
    rest = after else return out
    (word, closed) = rest.cut(':')
    if closed is some(remainder) and @sequence_of(word) is some(sequence) {
      rest = @add_emoji(edit out, sequence, remainder)
    } else {
      // The closing colon is left to be read again, since it may open a name.
      out.push(':')

      // A word with no backslash has been looked up already.
      prove word.starts_with(`\`) or word.bytes.trim_start_chars("\\") == word.bytes
      if closed is not none and word.starts_with(`\`) and @resembles_alias(word) {
        rest = rest[1..]
      }
    }
  }
}

// Adds `sequence`, whose name `rest` follows, and reads any suffix. Returns what's left to read.
inline fn Names.add_emoji(self, edit out: Text, sequence: Str, rest: Str) -> Str {
  from rest

  // Few names have a suffix, so the lookup comes last.
  if @tones.are_used()
      and leading_suffix(rest, is_before_name: false) is some(tone)
      and @tones.is_base(sequence) {
    if rest.strip_prefix(`:\`) is some(unescaped) {
      out.add("{sequence}:")
      return unescaped
    }

    tones.add_with_tone(edit out, sequence, tone)
    return rest[suffix_size..]
  }

  out.add(sequence)
  rest
}

// Returns the tone of the suffix that `text` begins with, whether or not it's escaped.
inline fn leading_suffix(text: Str, is_before_name: Bool) -> Tone? {
  claim result == suffix_tone(text, is_before_name)

  (word, closed) = (try text.strip_prefix(":")).cut(':')
  if closed is none and not is_before_name { return none }
  tones.read_suffix_word(word.trim_start_chars("\\"))
}

// Returns the first alias that `decode` would replace or unescape, as the table spells it.
pub fn Names.first_in(self, text: Str) -> Str? {
  from self, text
  claim if result is none { @decoded(text) == text }

  proof if not @sees_name(text) { @other_text_is_kept(text) }

  var rest = text
  loop {
    invariant @sees_name(rest) == @sees_name(text)

    rest = try rest.cut(':').1
    (word, closed) = rest.cut(':')
    if closed is not none and @alias_in(word) is some(alias) { return alias }
  }
}

fn Names.resembles_alias(self, word: Str) -> Bool {
  claim result == @needs_escape(word)

  @alias_in(word) is not none
}

// Returns the alias that `word` is read as, after any number of backslashes.
fn Names.alias_in(self, word: Str) -> Str? {
  from self, word

  bare = word.trim_start_chars("\\")
  if @sequence_by_alias.has(bare) { bare } else { @alias_like(bare) }
}
