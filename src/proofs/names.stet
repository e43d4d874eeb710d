// Proves that decoding undoes encoding. The spec functions describe each direction in terms of
// bytes, and the lemmas follow the decoder through escaped text and through a name.
part of names

spec fn look_up(map: Map<Text, Text>, key: [u8]) -> [u8]? {
  if key.size <= Size.max_items() and is_utf8(key) and map.get(key) is some(value) {
    value.bytes
  } else {
    none
  }
}

spec fn Names.needs_escape(self, word: [u8]) -> Bool {
  look_up(@sequence_by_alias, word.trim_start_chars("\\")) is not none
}

spec fn Names.escaped(self, plain: [u8], is_before_name: Bool) -> [u8] {
  decreases plain.size

  (before, after) = plain.cut(':')
  rest = after else return before
  (word, closed) = rest.cut(':')
  if (closed is not none or is_before_name) and @needs_escape(word) {
    before + [':'] + ['\\'] + @escaped(rest, is_before_name)
  } else {
    before + [':'] + @escaped(rest, is_before_name)
  }
}

// What's written for `text[done..]`, whose sequences are at `spans`.
spec fn Names.encoded(self, text: [u8], spans: [sequences.Span], done: Int) -> [u8] {
  require 0 <= done <= text.size
  decreases spans.size

  span = spans.first() else return @escaped(text[done..], false)
  if done <= span.start <= span.end <= text.size
      and look_up(@name_by_sequence, text[span.start..span.end]) is some(name) {
    @escaped(text[done..span.start], true)
      + ([':'] + name + [':'] + @encoded(text, spans[1..], span.end))
  } else {
    @encoded(text, spans[1..], done)
  }
}

spec fn Names.decoded(self, text: [u8]) -> [u8] {
  decreases text.size

  (before, after) = text.cut(':')
  rest = after else return before
  (word, closed) = rest.cut(':')
  if closed is some(remainder) and look_up(@sequence_by_alias, word) is some(sequence) {
    before + sequence + @decoded(remainder)
  } else if closed is not none and @needs_escape(word) {
    before + [':'] + @decoded(rest[1..])
  } else {
    before + [':'] + @decoded(rest)
  }
}

proof fn encoded_reads_back(names: Names, text: [u8], spans: [sequences.Span], done: Int) {
  require 0 <= done <= text.size
  decreases spans.size
  claim names.decoded(names.encoded(text, spans, done)) == text[done..]

  if spans.first() is some(span) {
    if done <= span.start <= span.end <= text.size
        and look_up(names.name_by_sequence, text[span.start..span.end]) is some(name) {
      tail = names.encoded(text, spans[1..], span.end)
      encoded_reads_back(names, text, spans[1..], span.end)
      name_reads_back(names, text[span.start..span.end], name, tail)
      escaped_reads_back(names, text[done..span.start], [':'] + name + [':'] + tail)
    } else {
      encoded_reads_back(names, text, spans[1..], done)
    }
  } else {
    escaped_reads_back(names, text[done..], [])
  }
}

proof fn name_reads_back(names: Names, sequence: [u8], name: [u8], tail: [u8]) {
  require look_up(names.name_by_sequence, sequence) == some(name)
  claim names.decoded([':'] + name + [':'] + tail) == sequence + names.decoded(tail)

  prove look_up(names.sequence_by_alias, name) == some(sequence)
}

// `tail` is what's written after the escaped text: either nothing, or a name and all that follows.
proof fn escaped_reads_back(names: Names, plain: [u8], tail: [u8]) {
  require tail.size == 0 or tail[0] == ':'
  decreases plain.size
  claim names.decoded(names.escaped(plain, tail.size > 0) + tail) == plain + names.decoded(tail)

  (before, after) = plain.cut(':')
  if after is some(rest) {
    written = names.escaped(rest, tail.size > 0) + tail
    escaped_reads_back(names, rest, tail)
    first_word_is_kept(names, rest, tail)
    if written.cut(':').1 is not none and names.needs_escape(written.cut(':').0) {
      escape_is_removed(names, before, written)
    } else {
      colon_is_kept(names, before, written)
    }
  } else {
    colonless_text_is_kept(names, plain, tail)
  }
}

// So the encoder and the decoder see the same word after a colon, and agree on whether it's closed.
proof fn first_word_is_kept(names: Names, plain: [u8], tail: [u8]) {
  require tail.size == 0 or tail[0] == ':'

  spec written = names.escaped(plain, tail.size > 0) + tail
  claim written.cut(':').0 == plain.cut(':').0
  claim (written.cut(':').1 is not none) == (plain.cut(':').1 is not none or tail.size > 0)

  cut_is(plain, ':')
}

proof fn escape_is_removed(names: Names, before: [u8], rest: [u8]) {
  require not before.has(':'), rest.cut(':').1 is not none, names.needs_escape(rest.cut(':').0)
  claim names.decoded(before + [':'] + ['\\'] + rest) == before + [':'] + names.decoded(rest)

  (word, closed) = rest.cut(':')
  remainder = closed else []
  cut_join(before, ':', ['\\'] + rest)
  cut_join(['\\'] + word, ':', remainder)
  prove look_up(names.sequence_by_alias, ['\\'] + word) is none
  backslash_is_trimmed(word)
}

proof fn backslash_is_trimmed(word: [u8]) {
  spec longer = ['\\'] + word
  claim longer.trim_start_chars("\\") == word.trim_start_chars("\\")
}

proof fn colon_is_kept(names: Names, before: [u8], rest: [u8]) {
  require not before.has(':'), rest.cut(':').1 is none or not names.needs_escape(rest.cut(':').0)
  claim names.decoded(before + [':'] + rest) == before + [':'] + names.decoded(rest)

  word = rest.cut(':').0
  prove if look_up(names.sequence_by_alias, word) is not none {
    word.trim_start_chars("\\") == word
  }
}

proof fn colonless_text_is_kept(names: Names, plain: [u8], tail: [u8]) {
  require not plain.has(':'), tail.size == 0 or tail[0] == ':'
  claim names.decoded(plain + tail) == plain + names.decoded(tail)

  if tail.size > 0 { cut_join([], ':', tail[1..]) }
}
