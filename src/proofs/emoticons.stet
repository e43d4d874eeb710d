// Says which emoticons are converted, without the index of sizes or the code's own tests.
part of emoticons

// The sequence that `emoticon` stands for, if the table has it just so.
pub spec fn Emoticons.meaning(self, emoticon: [u8]) -> [u8]? {
  claim result is none or (is_utf8(emoticon) and emoticon.is_boundary(0))

  if emoticon.size <= Size.max_items()
      and is_utf8(emoticon)
      and @sequence_by_emoticon.get(emoticon) is some(sequence) {
    sequence.bytes
  } else {
    none
  }
}

// What's written for `text[at..]`, inside `depth` parentheses. Each byte is copied unless an
// emoticon stands alone there.
pub spec fn Emoticons.converted(self, text: [u8], at: Int, depth: Int) -> [u8] {
  require 0 <= at <= text.size
  decreases text.size - at

  if at == text.size { return [] }
  end = @longest_end(text, at, text.size, depth)
  if end > at and @meaning(text[at..end]) is some(sequence) {
    sequence + @converted(text, end, depth)
  } else {
    [text[at]] + @converted(text, at + 1, depth_after(depth, text[at]))
  }
}

spec fn depth_after(depth: Int, byte: u8) -> Int {
  match byte {
    '(' => depth + 1
    ')' => max(depth - 1, 0)
    else => depth
  }
}

// Where the longest emoticon that stands alone at `start` ends, up to `limit`, or else `start`.
pub spec fn Emoticons.longest_end(self, text: [u8], start: Int, limit: Int, depth: Int) -> Int {
  require 0 <= start <= limit <= text.size
  decreases limit - start
  claim start <= result <= limit
  claim result == start or @stands_alone(text, start, result, depth)
  claim every end in result + 1..limit + 1 { not @stands_alone(text, start, end, depth) }

  if limit == start or @stands_alone(text, start, limit, depth) { return limit }
  @longest_end(text, start, limit - 1, depth)
}

spec fn Emoticons.stands_alone(self, text: [u8], start: Int, end: Int, depth: Int) -> Bool {
  require 0 <= start <= end <= text.size

  @meaning(text[start..end]) is not none
    and ends_in_space(text[..start])
    and closes_word(text[end..])
    and not (depth > 0 and is_word_then_parenthesis(text[start..end]))
}

pub spec fn is_word_then_parenthesis(typed: [u8]) -> Bool {
  any end in 0..typed.size {
    typed[end] == ')'
      and every at in 0..end { typed[at] is '0'..='9' | 'A'..='Z' | 'a'..='z' | 0x80..=0xff }
  }
}

// Whether `before` is empty or ends in whitespace, which takes one, two or three bytes.
pub spec fn ends_in_space(before: [u8]) -> Bool {
  before.size == 0 or any back in 1..4 {
    is_space_point(point_from_end(before, back)) and utf8_width(before[before.size - back]) == back
  }
}

// Whether `after` has only closing punctuation before its first whitespace or its end.
pub spec fn closes_word(after: [u8]) -> Bool {
  end = after.find_where(byte => byte is not ('.' | ',' | '!' | '?' | ')')) else return true
  is_space_point(first_point(after[end..]))
}

// Past its start, a text with no whitespace is copied.
proof fn Emoticons.rest_of_word_is_kept(self, word: [u8], start: Int, depth: Int) {
  require 0 <= start <= word.size, start > 0 or @longest_end(word, 0, word.size, depth) == 0
  require every at in 0..word.size { not is_space_point(first_point(word[at..])) }
  decreases word.size - start
  claim @converted(word, start, depth) == word[start..]

  if start < word.size {
    @rest_of_word_is_kept(word, start + 1, depth_after(depth, word[start]))
  }
}

// A text with no whitespace changes only if it's an emoticon and then closing punctuation.
pub proof fn Emoticons.word_is_kept_or_whole(self, word: Str) {
  require every at in 0..word.size { not is_space_point(first_point(word.bytes[at..])) }

  spec end = @longest_end(word, 0, word.size, 0)
  claim word.is_boundary(end)
  claim @converted(word, 0, 0) == word
    or (@meaning(word.bytes[..end]) is not none
      and every byte in word.bytes[end..] { byte is '.' | ',' | '!' | '?' | ')' })

  if end == 0 { @rest_of_word_is_kept(word, 0, 0) } else { utf8_match(word, word.bytes[..end], 0) }
}
