// Converts emoticons such as ":)" to emoji.
//
// An emoticon counts only where it stands alone between spaces, which keeps words, times and
// addresses safe without their having to be recognized. Inside parentheses, it doesn't count if it
// begins with a ")", or with a word and a ")", as in "(see you at 8)".
part proofs/emoticons

import unicode
import ./entry { Entry, TableError }
import ./proofs/points { first_point, is_space_point, point_from_end }

// What may come between an emoticon and the space after it, as in "(see you :))."
const closing_punctuation = ascii_set(".,!?)")

pub type Emoticons {
  pub readonly sequence_by_emoticon: Map<Text, Text>,

  // The sizes of the emoticons that begin with each byte, which are all that a word is tried at.
  // They're sorted, so that a short text such as a name isn't tried at those that can't fit.
  sizes_by_first_byte: Map<u8, List<Size>>,
}
  claim every emoticon, _ in @sequence_by_emoticon {
    emoticon.size > 0
      and @sizes_by_first_byte.get(emoticon[0]) is some(sizes)
      and sizes.has(emoticon.size)
  }

  claim every _, sizes in @sizes_by_first_byte { sizes.is_sorted() }

pub fn Emoticons.new(rows: [Entry]) -> Emoticons {
  // Every emoticon is read as its own entry's sequence, so none can mean two.
  claim if succeeds {
    every entry in rows {
      every emoticon in entry.emoticons { result.meaning(emoticon) == some(entry.sequence.bytes) }
    }
  }

  // Nothing else is an emoticon.
  claim if succeeds {
    every emoticon: Text {
      result.meaning(emoticon) is none or rows.any(entry => entry.emoticons.has(emoticon))
    }
  }

  claim never fails TableError.clash(_, _)

  var emoticons = Emoticons { sequence_by_emoticon: Map(), sizes_by_first_byte: Map() }

  for entry in rows {
    for emoticon in entry.emoticons { emoticons.add(emoticon, entry.sequence) }
  }

  emoticons
}

fn Emoticons.add(edit self, emoticon: Str, sequence: Str) {
  if not is_valid_emoticon(emoticon) { fail TableError.invalid_emoticon(emoticon) }
  if @sequence_by_emoticon.get(emoticon) is some(other) and other != sequence {
    fail TableError.ambiguous_emoticon(emoticon)
  }

  @sequence_by_emoticon[emoticon] = sequence
  edit sizes = @sizes_by_first_byte.get_or_insert(emoticon[0], [])
  if not sizes.has(emoticon.size) {
    sizes.push(emoticon.size)
    sizes.sort()
  }
}

// Converting it mustn't swallow the space between two words.
fn is_valid_emoticon(emoticon: Str) -> Bool {
  not emoticon.is_empty() and unicode.trim(emoticon) == emoticon
}

pub fn Emoticons.convert(self, text: Str) -> Text {
  claim result == @converted(text, 0, 0)

  // `depth` counts the parentheses that are open. Those in an emoticon such as ":(" don't count.
  var out = "", done: Size = 0, depth: Size = 0
  for start in 0..text.size {
    invariant out + text[done..max(start, done)] + @converted(text, max(start, done), depth)
      == @converted(text, 0, 0)

    if start < done or not text.is_boundary(start) { continue }
    end = @emoticon_end(text, start, depth)
    if end == start {
      depth = next_depth(depth, text[start])
      continue
    }

    out.add(text[done..start])
    out.add(@sequence_by_emoticon[text[start..end]])
    done = end
  }

  out.add(text[done..])
  out
}

pub fn next_depth(depth: Size, byte: u8) -> Size {
  proved require depth < Size.max_items()

  if byte == '(' { return depth + 1 }
  if byte == ')' and depth > 0 { depth - 1 } else { depth }
}

// Returns the end of the longest emoticon that begins at `start` and stands alone, or else `start`.
// It's inline because `convert` calls it for every character.
inline fn Emoticons.emoticon_end(self, text: Str, start: Size, depth: Size) -> Size {
  require start < text.size, text.is_boundary(start)
  claim start <= result <= text.size and text.is_boundary(result)
  claim result == @longest_end(text, start, text.size, depth)

  if not is_word_start(text[..start]) { return start }

  sizes = @sizes_that_fit(text[start], text.size - start)
  for at, size in reverse sizes {
    invariant every longer in sizes[at..] { not @stands_alone(text, start, start + longer, depth) }

    end = start + size
    if find_alone(@sequence_by_emoticon, text, start, end, depth) is not none { return end }
  }

  start
}

// Returns the sizes, up to `room`, of the emoticons that begin with `first`, smallest first.
pub inline fn Emoticons.sizes_that_fit(self, first: u8, room: Size) -> [Size] {
  from self
  claim result.is_sorted() and every size in result { size <= room }
  claim every emoticon, _ in @sequence_by_emoticon {
    if emoticon[0] == first and emoticon.size <= room { result.has(emoticon.size) }
  }

  sizes = @sizes_by_first_byte.get(first) else return []
  count = sizes.find_where(size => size > room) else sizes.size
  sizes[..count]
}

// Looks up `text[start..end]` in `known`, if it would stand alone there as an emoticon, inside
// `depth` parentheses. The caller checks `is_word_start` first, once for every size that it tries.
pub inline fn find_alone<Value: Owned>(
  known: Map<Text, Value>,
  text: Str,
  start: Size,
  end: Size,
  depth: Size,
) -> read Value? {
  from known

  typed = try text.slice(start, end)
  found = try known.get(typed)
  if is_word_end(text[end..]) and not (depth > 0 and could_end_remark(typed)) {
    found
  } else {
    none
  }
}

// Whether `emoticon` can also be read as a word or a number and then a parenthesis, as "8)" can.
// All that isn't ASCII is taken for letters.
fn could_end_remark(emoticon: Str) -> Bool {
  claim result == is_word_then_parenthesis(emoticon)

  for byte in emoticon.bytes {
    if byte < 0x80 and not byte.is_letter() and not byte.is_digit() { return byte == ')' }
  }

  false
}

pub fn is_word_start(before: Str) -> Bool {
  claim result == ends_in_space(before)

  var rest = before
  previous = rest.next_back() else return true
  previous.is_space()
}

fn is_word_end(after: Str) -> Bool {
  claim result == closes_word(after)

  var rest = after.trim_start_chars(closing_punctuation)
  next = rest.next_char() else return true
  next.is_space()
}
