// Says what a sequence is, in terms of bytes, and proves that one is never cut.
part of sequences

spec fn is_flag_point(point: Int) -> Bool { 0x1f1e6 <= point <= 0x1f1ff }

spec fn is_tone_point(point: Int) -> Bool { 0x1f3fb <= point <= 0x1f3ff }

// A skin tone, a joiner, a keycap's frame, a variation selector, or a tag of a region's flag.
spec fn is_component(point: Int) -> Bool {
  is_tone_point(point) or point is 0x200d | 0x20e3 | 0xfe0e | 0xfe0f | 0xe0020..=0xe007f
}

// The proofs hold whatever Unicode's tables say of a character, so these two are only tested.
spec fn is_picture_point(point: Int) -> Bool {
  opaque

  0 <= point <= 0x10_ffff and Char.of(u32(point)) is some(char) and is_picture(char)
}

spec fn is_accent_point(point: Int) -> Bool {
  opaque

  0 <= point <= 0x10_ffff and Char.of(u32(point)) is some(char) and is_accent(char)
}

pub spec fn starts_emoji(text: [u8]) -> Bool {
  first = first_point(text)
  if first < 0x80 {
    (0x30 <= first <= 0x39 or first == '#' or first == '*')
      and first_point(text[1..]) is 0xfe0f | 0x20e3
  } else {
    is_flag_point(first)
      or is_tone_point(first)
      or (first is not (0xfe0f | 0x20e3) and is_picture_point(first))
  }
}

// Whether `text` goes on with a sequence that has this opening.
spec fn goes_on(opening: Opening, text: [u8]) -> Bool {
  first = first_point(text)
  is_component(first)
    or (first >= 0x80 and is_accent_point(first))
    or (opening is :emoji and starts_emoji(text))
    or (opening is :flag_letter and is_flag_point(first))
}

spec fn opening_after(opening: Opening, point: Int) -> Opening {
  if point == 0x200d { return :emoji }
  if is_flag_point(point) and opening is not :flag_letter { :flag_letter } else { :closed }
}

// How much of `text` belongs to a sequence that has this opening.
spec fn run_size(opening: Opening, text: [u8]) -> Int {
  decreases text.size
  claim 0 <= result <= text.size

  if not goes_on(opening, text) { return 0 }
  width = utf8_width(text[0])
  width + run_size(opening_after(opening, first_point(text)), text[width..])
}

// The size of the sequence that `text` begins with, or 0 if it begins with none.
pub spec fn sequence_size(text: [u8]) -> Int {
  claim 0 <= result <= text.size and (result > 0) == starts_emoji(text)

  if starts_emoji(text) { run_size(:emoji, text) } else { 0 }
}

pub spec fn is_whole(text: [u8]) -> Bool { text.size > 0 and sequence_size(text) == text.size }

// Where the first sequence from `at` on begins, or else the end of the text.
pub spec fn next_start(text: [u8], at: Int) -> Int {
  require 0 <= at <= text.size
  decreases text.size - at
  claim at <= result <= text.size
  claim result == text.size or starts_emoji(text[result..])
  claim every i in at..result { not starts_emoji(text[i..]) }

  if at == text.size or starts_emoji(text[at..]) { at } else { next_start(text, at + 1) }
}

pub spec fn has_none(text: [u8]) -> Bool { next_start(text, 0) == text.size }

pub spec fn end_of_first(spans: [Span], count: Int) -> Int {
  require 0 <= count <= spans.size

  if count == 0 { 0 } else { spans[count - 1].end }
}

// Whether each span is the next sequence after the one before it.
spec fn are_first_sequences(spans: [Span], text: [u8]) -> Bool {
  (every span in spans { span.start < span.end <= text.size }) and every i, span in spans {
    span.start == next_start(text, end_of_first(spans, i))
      and span.end == span.start + sequence_size(text[span.start..])
  }
}

pub spec fn are_all_sequences(spans: [Span], text: [u8]) -> Bool {
  are_first_sequences(spans, text)
    and next_start(text, end_of_first(spans, spans.size)) == text.size
}

// Whether `rest` begins with more of the emoji that `taken` is a part of: a skin tone or another
// component, what a joiner joins, or the second letter of a flag.
spec fn is_cut(taken: [u8], rest: [u8]) -> Bool {
  is_component(first_point(rest))
    or (point_from_end(taken, 3) == 0x200d and starts_emoji(rest))
    or (is_flag_point(first_point(rest))
      and is_flag_point(point_from_end(taken, 4))
      and not is_flag_point(point_from_end(taken, 8)))
}

proof fn sequence_is_not_cut(text: [u8]) {
  require starts_emoji(text)

  spec size = sequence_size(text)
  claim not is_cut(text[..size], text[size..])

  run_is_not_cut(text, 0, :emoji)
}

pub spec fn starts_with_tone(text: [u8]) -> Bool { is_tone_point(first_point(text)) }

pub proof fn no_tone_follows(text: [u8]) {
  require starts_emoji(text)
  claim not starts_with_tone(text[sequence_size(text)..])

  sequence_is_not_cut(text)
}

// Whether `opening` allows all that the end of `taken` calls for.
spec fn suits(opening: Opening, taken: [u8]) -> Bool {
  (if point_from_end(taken, 3) == 0x200d { opening is :emoji })
    and (if opening is :flag_letter { is_flag_point(point_from_end(taken, 4)) })
    and if is_flag_point(point_from_end(taken, 4)) {
      opening is :flag_letter or is_flag_point(point_from_end(taken, 8))
    }
}

proof fn run_is_not_cut(text: [u8], at: Int, opening: Opening) {
  require 0 <= at <= text.size, suits(opening, text[..at])
  decreases text.size - at

  spec end = at + run_size(opening, text[at..])
  claim not is_cut(text[..end], text[end..])

  if goes_on(opening, text[at..]) {
    run_is_not_cut(text, at + utf8_width(text[at]), opening_after(opening, first_point(text[at..])))
  }
}
