// Finds where emoji sequences begin and end. This goes by Unicode's rules and never by a table, so
// a sequence that no table lists is still one unit, and the emoji inside it aren't seen.
part proofs/sequences, proofs/neighbors

import unicode
import ./proofs/points { first_point, point_from_end }

const joiner = "\u{200d}"
const emoji_selector = "\u{fe0f}"

// Unicode has reserved the code points of future emoji as pictographs already.
const pictographs: List<Int> = property_ranges("Extended_Pictographic")
const emoji_by_default: List<Int> = property_ranges("Emoji_Presentation")
const marks: List<Int> = mark_ranges()

// A range of bytes in a text.
pub data Span { start: Size, end: Size }

pub spec fn Span.is_inside(self, text: Str) -> Bool {
  @start < @end <= text.size and text.is_boundary(@start) and text.is_boundary(@end)
}

// Returns the place of every sequence in `text`, in order.
pub fn find_all(text: Str) -> List<Span> {
  claim every span in result { span.is_inside(text) }
  claim every i in 0..result.size {
    every j in 0..i { result[j].end <= result[i].start }
  }

  // No emoji is missed, and none is cut.
  claim are_all_sequences(result, text)
  claim every span in result { not is_cut(text[span.start..span.end], text[span.end..]) }

  var spans = List<Span>(), rest = text
  while not rest.is_empty() {
    invariant rest == text[text.size - rest.size..]
    invariant are_first_sequences(spans, text)
    invariant next_start(text, end_of_first(spans, spans.size))
      == next_start(text, text.size - rest.size)

    size = leading_size(rest)
    if size == 0 {
      _ = rest.next_char()
    } else {
      start = text.size - rest.size
      proof sequence_is_not_cut(rest)
      spans.push(Span { start, end: start + size })
      rest = rest[size..]
    }
  }

  spans
}

// Whether `text` is one whole sequence and nothing else.
pub fn is_one(text: Str) -> Bool { not text.is_empty() and leading_size(text) == text.size }

// Returns a key that all spellings of an emoji share. Keyboards differ in where they put U+FE0F.
pub fn key(sequence: Str) -> Text { sequence.replace(emoji_selector, "") }

// Whether this is a lone sign such as ©, which is shown as text unless U+FE0F or another part of an
// emoji follows it. A pictograph that isn't assigned yet is taken for a future emoji.
pub fn is_text_sign(sequence: Str) -> Bool {
  var rest = sequence
  sign = rest.next_char() else return false
  not is_in(emoji_by_default, sign)
    and unicode.category(sign) != :unassigned
    and rest.char_list().all(is_text_mark)
}

// Whether a sign is still text with `char` after it, as with an accent or U+FE0E.
fn is_text_mark(char: Char) -> Bool {
  is_mark(char)
    and not is_skin_tone(char)
    and char is not ('\u{fe0f}' | '\u{20e3}' | '\u{e0020}'..='\u{e007f}')
}

// Returns the plainer emoji that could stand for `sequence`, closest first. It loses its skin
// tones, and then its last joined part in their place, and so on. A flag has none, since the first
// part of the rainbow flag is a white one, which says something else altogether.
pub fn simpler_forms(sequence: Str) -> List<Text> {
  var forms = List<Text>(), rest = sequence
  if begins_with_flag(sequence) { return forms }

  loop {
    untoned = Text.from_chars(rest.char_list().filter(char => not is_skin_tone(char)))
    if untoned != rest { forms.push(untoned) }
    (first_parts, last_part) = rest.cut_last_text(joiner)
    if last_part is none { return forms }
    rest = first_parts
    forms.push(rest)
  }
}

// Whether a skin tone can go after the first character. It would cut a keycap or a flag in two.
pub fn can_take_tone(sequence: Str) -> Bool {
  claim if result { not starts_with_tone(sequence) }

  var rest = sequence
  first = rest.next_char() else return true
  if first is '0'..='9' | '#' | '*' or is_flag_letter(first) { return false }
  not is_skin_tone(first) and not rest.char_list().any(is_skin_tone)
}

// Whether the sequence `first` would stop being a unit if `second` came right after it.
pub fn would_merge(first: Str, second: Str) -> Bool {
  claim result == merges(first, second)

  not first.is_empty() and leading_size(first + second) != first.size
}

// Returns the sequence that `text` begins with, which is empty if it begins with none.
pub fn leading(text: Str) -> Str { text[..leading_size(text)] }

// What may come next in a sequence, besides a mark. Any emoji may follow a joiner, and a second
// flag letter may follow a first.
type Opening = emoji | flag_letter | closed

// Returns the size of the sequence that `text` begins with, or 0 if it begins with none. That's a
// grapheme, except that a joiner joins flags, keycaps and signs too, and that it ends before a
// character that `is_plain_after_emoji`.
fn leading_size(text: Str) -> Size {
  claim result <= text.size and text.is_boundary(result)
  claim result == sequence_size(text)

  if not begins_with_emoji(text) { return 0 }

  var rest = text, opening = Opening.emoji
  while rest.next_char() is some(char) {
    invariant goes_on(opening, rest)
    invariant text.size - rest.size + run_size(opening, rest) == sequence_size(text)

    opening = opening.after(char)
    if not opening.admits(rest) { break }
  }

  text.size - rest.size
}

fn Opening.after(self, char: Char) -> Opening {
  claim result == opening_after(self, Int(char))

  if char == '\u{200d}' { return :emoji }
  if is_flag_letter(char) and self != :flag_letter { :flag_letter } else { :closed }
}

// Whether the first character of `text` belongs to the sequence before it.
fn Opening.admits(self, text: Str) -> Bool {
  claim result == goes_on(self, text)

  var rest = text
  first = rest.next_char() else return false
  is_mark(first) or match self {
    :emoji => begins_with_emoji(text)
    :flag_letter => is_flag_letter(first)
    :closed => false
  }
}

fn begins_with_emoji(text: Str) -> Bool {
  claim result == starts_emoji(text)

  var rest = text
  first = rest.next_char() else return false
  match first {
    '0'..='9' | '#' | '*' => rest.next_char() is some('\u{fe0f}' | '\u{20e3}')
    '\u{0}'..='\u{7f}' | '\u{fe0f}' | '\u{20e3}' => false
    else => is_flag_letter(first) or is_skin_tone(first) or is_picture(first)
  }
}

// Any symbol counts, since real tables also name signs such as ★, and pictures from private fonts.
fn is_picture(char: Char) -> Bool {
  unicode.category(char) is :other_symbol | :private_use or is_in(pictographs, char)
}

// Whether `char` attaches to the character before it. Those that emoji are made of are spelled out,
// so that keeping an emoji whole doesn't rest on a table.
fn is_mark(char: Char) -> Bool {
  match char {
    '\u{0}'..='\u{7f}' => false
    '\u{200d}' | '\u{20e3}' | '\u{fe0e}' | '\u{fe0f}' | '\u{e0020}'..='\u{e007f}' => true
    else => is_skin_tone(char) or is_accent(char)
  }
}

// What follows an emoji is often another, and its category says so faster than a search does.
fn is_accent(char: Char) -> Bool {
  unicode.category(char) != :other_symbol and is_in(marks, char)
}

fn begins_with_flag(sequence: Str) -> Bool {
  var rest = sequence
  rest.next_char() is some(first) and (first is '🏳' | '🏴' or is_flag_letter(first))
}

fn is_flag_letter(char: Char) -> Bool { char is '\u{1f1e6}'..='\u{1f1ff}' }

fn is_skin_tone(char: Char) -> Bool { char is '\u{1f3fb}'..='\u{1f3ff}' }

fn property_ranges(name: Str) -> List<Int> {
  unicode.property_ranges(name) else panic("Unicode defines this property")
}

// Unicode has no one property for what stays in an emoji's grapheme, so each candidate is tried.
fn mark_ranges() -> List<Int> {
  // The vowel AM of Thai and of Lao is a letter, but attaches as a mark does.
  var candidates: List<Int> = [0xe33, 0xeb3]
  for name in ["Grapheme_Extend", "Spacing_Mark"] {
    for range in property_ranges(name).chunks(2) {
      [first, last] = range else panic("a range has two ends")
      for point in first..=last { candidates.push(point) }
    }
  }

  candidates.sort()
  candidates.dedup()

  var ranges = List<Int>()
  for point in candidates {
    code = u32.of(point) else panic("a code point fits in 32 bits")
    char = Char.of(code) else panic("a mark is a character")
    if unicode.grapheme_count("👋{char}") > 1 or is_plain_after_emoji(char) { continue }
    if ranges.last() == Int(code) - 1 { _ = ranges.pop() } else { ranges.push(point) }
    ranges.push(point)
  }

  ranges
}

// These stay in an emoji's grapheme, but people write them as text. Japanese uses ﾞ and ﾟ as
// decoration, and Persian puts a non-joiner before an ending.
fn is_plain_after_emoji(char: Char) -> Bool { char is '\u{ff9e}' | '\u{ff9f}' | '\u{200c}' }

// `ranges` has the first and the last code point of each range, in ascending order.
fn is_in(ranges: [Int], char: Char) -> Bool {
  at = ranges.partition_point(bound => bound < Int(char))
  at % 2 == 1 or ranges.get(at) == Int(char)
}
