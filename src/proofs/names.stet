// Says what's written and read, and proves that decoding undoes encoding. The spec functions
// describe each direction in terms of bytes, and the lemmas follow the decoder through escaped text
// and through a name.
part of names

spec fn look_up(map: Map<Text, Text>, key: [u8]) -> [u8]? {
  if key.size <= Size.max_items() and is_utf8(key) and map.get(key) is some(value) {
    value.bytes
  } else {
    none
  }
}

// Whether two aliases that are `lower` in lowercase belong to different emoji.
spec fn has_two_sequences(sequence_by_alias: Map<Text, Text>, lower: Str) -> Bool {
  any alias, sequence in sequence_by_alias {
    alias.lower_ascii() == lower and any other, other_sequence in sequence_by_alias {
      other.lower_ascii() == lower and other_sequence != sequence
    }
  }
}

// `alias_like`, for any bytes.
spec fn Names.first_like(self, word: [u8]) -> Text? {
  claim if result is some(alias) { @sequence_by_alias.has(alias) and are_alike(word, alias) }

  lower = word.lower_ascii()
  if lower.size <= Size.max_items()
      and is_utf8(lower)
      and @reading_by_lowercase.get(lower) is some(:like(alias)) {
    alias
  } else {
    none
  }
}

// The sequence that `word` is read as.
pub spec fn Names.meaning(self, word: [u8]) -> [u8]? {
  claim result is none or not (word.has(':') or word.has('\\'))

  if look_up(@sequence_by_alias, word) is some(sequence) { return sequence }
  look_up(@sequence_by_alias, try @first_like(word))
}

pub spec fn Names.name_of(self, sequence: [u8]) -> [u8]? { look_up(@name_by_sequence, sequence) }

pub spec fn Names.writes_first_aliases(self, rows: [Entry]) -> Bool {
  every entry in rows {
    entry.aliases.size > 0 and @name_by_sequence.get(entry.sequence) == entry.aliases[0]
  }
}

spec fn Names.needs_escape(self, word: [u8]) -> Bool {
  @meaning(word.trim_start_chars("\\")) is not none
}

pub spec fn Names.escaped(self, plain: [u8], is_before_name: Bool) -> [u8] {
  decreases plain.size

  (before, after) = plain.cut(':')
  rest = after else return before
  (word, closed) = rest.cut(':')
  if (closed is not none or is_before_name) and @needs_escape(word) {
    before + [':'] + ['\\'] + @escaped(rest, is_before_name)
  } else {
    before + [':'] + @escaped(rest, is_before_name)
  }
}

// The tone, if `text` begins with a colon, any backslashes and a suffix's word, which is closed.
spec fn suffix_tone(text: [u8], is_before_name: Bool) -> Tone? {
  if text.size == 0 or text[0] != ':' { return none }
  (word, closed) = text[1..].cut(':')
  if closed is none and not is_before_name { return none }
  tones.tone_named(word.trim_start_chars("\\"))
}

// What's written for the text between two names.
spec fn Names.written(self, plain: [u8], is_after_base: Bool, is_before_name: Bool) -> [u8] {
  if is_after_base and suffix_tone(plain, is_before_name) is not none {
    [':'] + ['\\'] + @escaped(plain[1..], is_before_name)
  } else {
    @escaped(plain, is_before_name)
  }
}

// The name or the toned name that's written for `sequence`, with its colons.
pub spec fn Names.full_name_of(self, sequence: [u8]) -> [u8]? {
  if @name_of(sequence) is some(name) { return [':'] + name + [':'] }
  origin = try @tones.origin(sequence)
  name = try @name_of(origin.base.sequence)
  [':'] + name + [':'] + tones.suffix(origin.tone)
}

spec fn Names.is_named_base(self, sequence: [u8]) -> Bool {
  @name_of(sequence) is not none and @tones.has_base(sequence)
}

// What's written for `text[done..]`, which has no named sequence before `at`. Each sequence that
// has a name is replaced by it, and all the rest is escaped.
pub spec fn Names.encoded(self, text: [u8], done: Int, at: Int, is_after_base: Bool) -> [u8] {
  require 0 <= done <= at <= text.size
  decreases text.size - at

  start = sequences.next_start(text, at)
  if start == text.size { return @written(text[done..], is_after_base, false) }
  end = start + sequences.sequence_size(text[start..])
  name = @full_name_of(text[start..end]) else return @encoded(text, done, end, is_after_base)
  @written(text[done..start], is_after_base, true)
    + (name + @encoded(text, end, end, @is_named_base(text[start..end])))
}

pub spec fn Names.decoded(self, text: [u8]) -> [u8] {
  decreases text.size

  (before, after) = text.cut(':')
  rest = after else return before
  (word, closed) = rest.cut(':')
  if closed is some(remainder) and @meaning(word) is some(sequence) {
    if @tones.has_base(sequence) and suffix_tone(remainder, false) is some(tone) {
      if remainder[1] == '\\' { return before + sequence + [':'] + @decoded(remainder[2..]) }
      return before + tones.toned(sequence, tone) + @decoded(remainder[suffix_size..])
    }

    before + sequence + @decoded(remainder)
  } else if closed is not none and @needs_escape(word) {
    before + [':'] + @decoded(rest[1..])
  } else {
    before + [':'] + @decoded(rest)
  }
}

// Whether `written` is read as `text`. After a base's name, it mustn't be taken for a suffix.
spec fn Names.reads_back(self, written: [u8], is_after_base: Bool, text: [u8]) -> Bool {
  if is_after_base and suffix_tone(written, false) is not none {
    written[1] == '\\' and [':'] + @decoded(written[2..]) == text
  } else {
    @decoded(written) == text
  }
}

proof fn encoded_reads_back(names: Names, text: [u8], done: Int, at: Int, is_after_base: Bool) {
  require 0 <= done <= at <= text.size
  require if is_after_base {
    names.tones.are_used() and not sequences.starts_with_tone(text[done..])
  }

  decreases text.size - at
  claim names.reads_back(names.encoded(text, done, at, is_after_base), is_after_base, text[done..])

  start = sequences.next_start(text, at)
  end = start + sequences.sequence_size(text[start..])
  sequence = text[start..end]
  if start == text.size {
    written_reads_back(names, text[done..], is_after_base, [])
  } else if names.full_name_of(sequence) is some(name) {
    is_base = names.is_named_base(sequence)
    tail = names.encoded(text, end, end, is_base)
    sequences.no_tone_follows(text[start..])
    encoded_reads_back(names, text, end, end, is_base)
    full_name_reads_back(names, sequence, name, tail, text[end..])
    if is_after_base and start == done {
      name_is_no_suffix(names, sequence, name, tail, text[end..])
    }

    written_reads_back(names, text[done..start], is_after_base, name + tail)
  } else {
    encoded_reads_back(names, text, done, end, is_after_base)
  }
}

// `rest` is the text after `sequence`, and `tail` is what's written for it.
proof fn full_name_reads_back(names: Names, sequence: [u8], name: [u8], tail: [u8], rest: [u8]) {
  require names.full_name_of(sequence) == some(name)
  require names.reads_back(tail, names.is_named_base(sequence), rest)
  claim names.decoded(name + tail) == sequence + rest

  if names.name_of(sequence) is some(alias) {
    prove names.meaning(alias) == some(sequence)
    name_reads_back(names, sequence, alias, tail, rest)
  } else if names.tones.origin(sequence) is some(origin)
      and names.name_of(origin.base.sequence) is some(alias) {
    toned_name_is_read(
      names,
      origin.base.sequence,
      alias,
      origin.tone,
      tones.suffix(origin.tone),
      tail,
    )
  }
}

proof fn name_reads_back(names: Names, sequence: [u8], alias: [u8], tail: [u8], rest: [u8]) {
  require names.meaning(alias) == some(sequence)
  require names.reads_back(tail, names.tones.has_base(sequence), rest)
  claim names.decoded([':'] + alias + [':'] + tail) == sequence + rest

  name_is_cut_out(alias, tail)
}

proof fn toned_name_is_read(
  names: Names,
  base: [u8],
  alias: [u8],
  tone: Tone,
  suffix: [u8],
  tail: [u8],
) {
  require are_alike(suffix, tones.suffix(tone))
  require names.meaning(alias) == some(base), names.tones.has_base(base)
  claim names.decoded([':'] + alias + [':'] + suffix + tail)
    == tones.toned(base, tone) + names.decoded(tail)

  name_is_cut_out(alias, suffix + tail)
  suffix_is_read(tone, suffix, tail)
}

proof fn name_is_cut_out(word: [u8], tail: [u8]) {
  require not word.has(':')

  spec text = [':'] + word + [':'] + tail
  claim text.cut(':').0 == [] and text.cut(':').1 == some(text[1..])
  claim text[1..].cut(':').0 == word and text[1..].cut(':').1 == some(tail)
}

proof fn suffix_is_read(tone: Tone, suffix: [u8], tail: [u8]) {
  require are_alike(suffix, tones.suffix(tone))

  spec text = suffix + tail
  claim suffix_tone(text, false) == tone and text[1] != '\\' and text[suffix_size..] == tail
}

// Only a tone's own name begins like a suffix.
proof fn name_is_no_suffix(names: Names, sequence: [u8], name: [u8], tail: [u8], rest: [u8]) {
  require names.full_name_of(sequence) == some(name)
  require names.tones.are_used(), not sequences.starts_with_tone(sequence + rest)
  claim suffix_tone(name + tail, false) is none

  if names.name_of(sequence) is some(alias) {
    alias_is_no_suffix(names, sequence, alias, tail, rest)
  } else if names.tones.origin(sequence) is some(origin)
      and names.name_of(origin.base.sequence) is some(alias) {
    alias_is_no_suffix(names, origin.base.sequence, alias, tones.suffix(origin.tone) + tail, [])
  }
}

proof fn alias_is_no_suffix(names: Names, sequence: [u8], alias: [u8], tail: [u8], rest: [u8]) {
  require names.name_of(sequence) == some(alias)
  require names.tones.are_used(), not sequences.starts_with_tone(sequence + rest)
  claim suffix_tone([':'] + alias + [':'] + tail, false) is none

  prove names.meaning(alias) == some(sequence)

  name_is_cut_out(alias, tail)
}

proof fn written_reads_back(names: Names, plain: [u8], is_after_base: Bool, tail: [u8]) {
  require tail.size == 0 or tail[0] == ':'
  require if is_after_base and plain.size == 0 { suffix_tone(tail, false) is none }

  spec written = names.written(plain, is_after_base, tail.size > 0) + tail
  claim names.reads_back(written, is_after_base, plain + names.decoded(tail))

  escaped_reads_back(names, plain, tail)
  if plain.size > 0 and plain[0] == ':' {
    escaped_reads_back(names, plain[1..], tail)
    suffix_is_kept(names, plain, tail)
  }
}

// The encoder and the decoder agree on whether a colon opens a suffix, even after an escape.
proof fn suffix_is_kept(names: Names, plain: [u8], tail: [u8]) {
  require plain.size > 0, plain[0] == ':', tail.size == 0 or tail[0] == ':'

  spec rest = names.escaped(plain[1..], tail.size > 0) + tail
  claim suffix_tone([':'] + rest, false) == suffix_tone(plain, tail.size > 0)
  claim suffix_tone([':'] + ['\\'] + rest, false) == suffix_tone(plain, tail.size > 0)

  first_word_is_kept(names, plain[1..], tail)
  escape_keeps_suffix(rest)
}

proof fn escape_keeps_suffix(rest: [u8]) {
  claim suffix_tone([':'] + ['\\'] + rest, false) == suffix_tone([':'] + rest, false)
}

// `tail` is what's written after the escaped text: either nothing, or a name and all that follows.
proof fn escaped_reads_back(names: Names, plain: [u8], tail: [u8]) {
  require tail.size == 0 or tail[0] == ':'
  decreases plain.size
  claim names.decoded(names.escaped(plain, tail.size > 0) + tail) == plain + names.decoded(tail)

  (before, after) = plain.cut(':')
  if after is some(rest) {
    written = names.escaped(rest, tail.size > 0) + tail
    escaped_reads_back(names, rest, tail)
    first_word_is_kept(names, rest, tail)
    if written.cut(':').1 is not none and names.needs_escape(written.cut(':').0) {
      escape_is_removed(names, before, written)
    } else {
      colon_is_kept(names, before, written)
    }
  }
}

// So the encoder and the decoder see the same word after a colon, and agree on whether it's closed.
proof fn first_word_is_kept(names: Names, plain: [u8], tail: [u8]) {
  require tail.size == 0 or tail[0] == ':'

  spec written = names.escaped(plain, tail.size > 0) + tail
  claim written.cut(':').0 == plain.cut(':').0
  claim (written.cut(':').1 is not none) == (plain.cut(':').1 is not none or tail.size > 0)
}

proof fn escape_is_removed(names: Names, before: [u8], rest: [u8]) {
  require not before.has(':'), rest.cut(':').1 is not none, names.needs_escape(rest.cut(':').0)
  claim names.decoded(before + [':'] + ['\\'] + rest) == before + [':'] + names.decoded(rest)

  (word, closed) = rest.cut(':')
  remainder = closed else []
  cut_join(before, ':', ['\\'] + rest)
  cut_join(['\\'] + word, ':', remainder)
  backslash_is_trimmed(word)
}

proof fn backslash_is_trimmed(word: [u8]) {
  spec longer = ['\\'] + word
  claim longer.trim_start_chars("\\") == word.trim_start_chars("\\")
}

proof fn colon_is_kept(names: Names, before: [u8], rest: [u8]) {
  require not before.has(':'), rest.cut(':').1 is none or not names.needs_escape(rest.cut(':').0)
  claim names.decoded(before + [':'] + rest) == before + [':'] + names.decoded(rest)

  word = rest.cut(':').0
  prove if names.meaning(word) is not none { word.trim_start_chars("\\") == word }
}

// Whether a colon in `text` is followed by any backslashes, an alias and another colon.
pub spec fn Names.sees_name(self, text: [u8]) -> Bool {
  decreases text.size

  rest = text.cut(':').1 else return false
  (word, closed) = rest.cut(':')
  (closed is not none and @needs_escape(word)) or @sees_name(rest)
}

pub proof fn Names.other_text_is_kept(self, text: [u8]) {
  require not @sees_name(text)
  decreases text.size
  claim @escaped(text, false) == text and @decoded(text) == text

  if text.cut(':').1 is some(rest) {
    @other_text_is_kept(rest)
    colon_is_kept(self, text.cut(':').0, rest)
  }
}

pub spec fn Names.has_aliases_of(self, rows: [Entry]) -> Bool {
  (every entry in rows {
    every alias in entry.aliases { @sequence_by_alias.get(alias) == entry.sequence }
  }) and every alias, _ in @sequence_by_alias { rows.any(entry => entry.aliases.has(alias)) }
}

pub proof fn Names.capitals_are_read(self, rows: [Entry], entry: Entry, alias: Text, typed: Text) {
  require @has_aliases_of(rows), rows.has(entry), entry.aliases.has(alias), are_alike(typed, alias)
  claim @is_exact(alias) == needs_capitals(rows, entry, alias)
  claim if spells_alias(rows, entry, alias, typed) { @sequence_of(typed) == entry.sequence }
  claim if @is_exact(alias) and not rows.any(row => row.aliases.has(typed)) {
    @sequence_of(typed) is none
  }

  prove every word: Text {
    are_alike(alias, word) == (alias.lower_ascii() == word.lower_ascii())
  } by {
    alike_in_lowercase(alias, word)
  }
}

pub proof fn Names.lone_word_is_kept(self, word: Str) {
  require not word.has(':'), not word.has('\\')
  claim @decoded(
    [':'] + (if @sequence_of(word) is none { [] } else { ['\\'] }) + word.bytes + [':']
  ) == [':'] + word.bytes + [':']

  name_is_cut_out(word, [])
  if @sequence_of(word) is none {
    colon_is_kept(self, [], word.bytes + [':'])
  } else {
    escape_is_removed(self, [], word.bytes + [':'])
  }
}

pub proof fn Names.lone_name_is_read(self, alias: Str, sequence: Str) {
  require @sequence_of(alias) == sequence
  claim @decoded([':'] + alias.bytes + [':']) == sequence
}

pub proof fn Names.lone_toned_name_is_read(self, alias: Str, base: Str, tone: Tone, suffix: [u8]) {
  require @sequence_of(alias) == base, @tones.is_base(base), are_alike(suffix, tones.suffix(tone))
  claim @decoded([':'] + alias.bytes + [':'] + suffix) == tones.toned(base, tone)

  toned_name_is_read(self, base, alias, tone, suffix, [])
}

pub proof fn Names.lone_sequence_is_named(self, sequence: [u8], name: [u8]) {
  require sequences.is_whole(sequence), @full_name_of(sequence) == some(name)
  claim @encoded(sequence, 0, 0, false) == name
}

pub proof fn Names.nameless_text_is_only_escaped(
  self,
  text: [u8],
  spans: [sequences.Span],
  count: Int,
) {
  require 0 <= count <= spans.size, sequences.are_all_sequences(spans, text)
  require every span in spans { @full_name_of(text[span.start..span.end]) is none }
  decreases spans.size - count
  claim @encoded(text, 0, sequences.end_of_first(spans, count), false) == @escaped(text, false)

  if count < spans.size { @nameless_text_is_only_escaped(text, spans, count + 1) }
}
