// Converts emoticons such as ":)" to emoji.
//
// An emoticon counts only where it stands alone between spaces, which keeps words, times and
// addresses safe without their having to be recognized. Inside parentheses, a word and the ")"
// after it are never an emoticon, as in "(see you at 8)".
part proofs/emoticons

import unicode
import ./entry { Entry, TableError }
import ./proofs/points { first_point, is_space_point, point_from_end }

// What may come between an emoticon and the space after it, as in "(see you :))."
const closing_punctuation = ascii_set(".,!?)")

pub type Emoticons { by_first_byte: Index }
  claim every _, similar in @by_first_byte { is_longest_first(similar) }

type Index = Map<u8, List<Emoticon>>
type Emoticon { spelling: Text, sequence: Text } where spelling.size > 0

pub fn Emoticons.new(rows: [Entry]) -> Emoticons {
  // Every emoticon is read as its own entry's sequence, so none can mean two.
  claim if succeeds {
    every entry in rows {
      every spelling in entry.emoticons { result.meaning(spelling) == some(entry.sequence.bytes) }
    }
  }

  // Nothing else is an emoticon.
  claim if succeeds {
    every spelling: Text {
      result.meaning(spelling) is none or rows.any(entry => entry.emoticons.has(spelling))
    }
  }

  var index = Index()
  for at, entry in rows {
    invariant is_unambiguous(index) and is_drawn_from(index, rows)
    invariant every earlier in rows[..at] {
      every spelling in earlier.emoticons { lists(index, spelling, earlier.sequence) }
    }

    for spelling in entry.emoticons { add(edit index, spelling, entry.sequence) }
  }

  sort_longest_first(edit index)
  emoticons = Emoticons { by_first_byte: index }
  prove every spelling: Text {
    if emoticons.meaning(spelling) is not none { rows.any(entry => entry.emoticons.has(spelling)) }
  } by {
    emoticons.meaning_is_from_rows(rows, spelling)
  }

  emoticons
}

fn sort_longest_first(edit index: Index) {
  claim every _, similar in index { is_longest_first(similar) }
  claim every spelling: Text, sequence: Text {
    lists(index, spelling, sequence) == lists(old index, spelling, sequence)
  }

  claim if is_unambiguous(old index) { is_unambiguous(index) }

  for _, edit similar in index { similar.sort_by(emoticon => -emoticon.spelling.size) }
}

fn add(edit index: Index, spelling: Str, sequence: Str) {
  claim if succeeds and is_unambiguous(old index) { is_unambiguous(index) }
  claim if succeeds {
    every other: Text, its_sequence: Text {
      lists(index, other, its_sequence)
        == (lists(old index, other, its_sequence)
          or (other == spelling and its_sequence == sequence))
    }
  }

  if not is_valid_spelling(spelling) { fail TableError.invalid_emoticon(spelling) }

  edit similar = index.get_or_insert(spelling[0], [])
  if similar.any(other => other.spelling == spelling and other.sequence != sequence) {
    fail TableError.ambiguous_emoticon(spelling)
  }

  similar.push(Emoticon { spelling, sequence })
}

// Converting it mustn't swallow the space between two words.
fn is_valid_spelling(spelling: Str) -> Bool {
  not spelling.is_empty() and unicode.trim(spelling) == spelling
}

pub fn Emoticons.convert(self, text: Str) -> Text {
  claim result == @converted(text, 0, 0)

  // `depth` counts the parentheses that are open. Those in an emoticon such as ":(" don't count.
  var out = "", done: Size = 0, depth: Size = 0
  for start in 0..text.size {
    invariant out + text[done..max(start, done)] + @converted(text, max(start, done), depth)
      == @converted(text, 0, 0)

    if start < done or not text.is_boundary(start) { continue }
    emoticon = @standing_at(text, start, depth) else {
      if text[start] == '(' { depth += 1 }
      if text[start] == ')' and depth > 0 { depth -= 1 }
      continue
    }

    out.add(text[done..start])
    out.add(emoticon.sequence)
    done = start + emoticon.spelling.size
  }

  out.add(text[done..])
  out
}

// Returns the longest emoticon that begins at `start` and stands alone.
fn Emoticons.standing_at(self, text: Str, start: Size, depth: Size) -> read Emoticon? {
  from self
  require text.is_boundary(start)
  claim if result is some(emoticon) {
    appears_at(text, emoticon.spelling, start)
      and not is_inside_ascii_word(text, start, start + emoticon.spelling.size)
  }

  spec end = @longest_end(text, start, text.size, depth)
  claim if result is some(emoticon) {
    end == start + emoticon.spelling.size
      and @meaning(text[start..end]) == some(emoticon.sequence.bytes)
  } else {
    end == start
  }

  if not is_word_start(text[..start]) { return none }

  rest = text[start..]
  similar = try @by_first_byte.get(try rest.get(0))
  similar.first_where(
    each => rest.strip_prefix(each.spelling) is some(after)
      and is_word_end(after)
      and not (depth > 0 and could_end_remark(each.spelling))
  )
}

// Whether `spelling` can also be read as a word or a number and then a parenthesis, as "8)" can.
// All that isn't ASCII is taken for letters.
fn could_end_remark(spelling: Str) -> Bool {
  claim result == is_word_then_parenthesis(spelling)

  for byte in spelling.bytes {
    if byte < 0x80 and not byte.is_letter() and not byte.is_digit() { return byte == ')' }
  }

  false
}

fn is_word_start(before: Str) -> Bool {
  claim result == ends_in_space(before)

  var rest = before
  previous = rest.next_back() else return true
  previous.is_space()
}

fn is_word_end(after: Str) -> Bool {
  claim result == closes_word(after)

  var rest = after.trim_start_chars(closing_punctuation)
  next = rest.next_char() else return true
  next.is_space()
}

// Whether `text[start..end]` is part of a longer word, time or address. Either something visible
// comes right before it, or what runs on from it is more than the punctuation that ends a phrase.
spec fn is_inside_ascii_word(text: [u8], start: Int, end: Int) -> Bool {
  require 0 <= start <= end <= text.size

  (start > 0 and is_visible_ascii(text[start - 1])) or any last in end..text.size {
    text[last] is not ('.' | ',' | '!' | '?' | ')')
      and every at in end..=last { is_visible_ascii(text[at]) }
  }
}

spec fn is_visible_ascii(byte: u8) -> Bool { '!' <= byte <= '~' }
