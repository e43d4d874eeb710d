// Converts emoticons such as ":)" to emoji.
//
// An emoticon counts only where it stands alone between spaces. Words, times and addresses have no
// spaces inside them, so they're all safe without having to be recognized.
import unicode
import ./entry { Entry, TableError }

// What may come between an emoticon and the space after it, as in "(see you :))."
const closing_punctuation = ascii_set(".,!?)")

// Each list has its longest emoticons first.
pub type Emoticons { by_first_byte: Map<u8, List<Emoticon>> }

type Emoticon { spelling: Text, sequence: Text } where spelling.size > 0

pub fn Emoticons.new(rows: [Entry]) -> Emoticons {
  var emoticons = Emoticons { by_first_byte: Map() }
  for entry in rows {
    for spelling in entry.emoticons { emoticons.add(spelling, entry.sequence) }
  }

  for _, edit similar in emoticons.by_first_byte {
    similar.sort_by(emoticon => -emoticon.spelling.size)
  }

  emoticons
}

fn Emoticons.add(edit self, spelling: Str, sequence: Str) {
  if not is_valid_spelling(spelling) { fail TableError.invalid_emoticon(spelling) }

  edit similar = @by_first_byte.get_or_insert(spelling[0], [])
  if similar.any(other => other.spelling == spelling and other.sequence != sequence) {
    fail TableError.ambiguous_emoticon(spelling)
  }

  similar.push(Emoticon { spelling, sequence })
}

// Converting it mustn't swallow the space between two words.
fn is_valid_spelling(spelling: Str) -> Bool {
  not spelling.is_empty() and unicode.trim(spelling) == spelling
}

pub fn Emoticons.convert(self, text: Str) -> Text {
  var out = "", done: Size = 0
  for start in 0..text.size {
    if start < done or not text.is_boundary(start) { continue }
    emoticon = @standing_at(text, start) else continue
    out.add(text[done..start])
    out.add(emoticon.sequence)
    done = start + emoticon.spelling.size
  }

  out.add(text[done..])
  out
}

// Returns the longest emoticon that begins at `start` and stands alone.
fn Emoticons.standing_at(self, text: Str, start: Size) -> read Emoticon? {
  from self
  require text.is_boundary(start)
  claim if result is some(emoticon) {
    appears_at(text, emoticon.spelling, start)
      and not is_inside_ascii_word(text, start, start + emoticon.spelling.size)
  }

  if not is_word_start(text[..start]) { return none }

  rest = text[start..]
  similar = try @by_first_byte.get(try rest.get(0))
  similar.first_where(
    each => rest.strip_prefix(each.spelling) is some(after) and is_word_end(after)
  )
}

fn is_word_start(before: Str) -> Bool {
  var rest = before
  previous = rest.next_back() else return true
  previous.is_space()
}

fn is_word_end(after: Str) -> Bool {
  var rest = after.trim_start_chars(closing_punctuation)
  next = rest.next_char() else return true
  next.is_space()
}

// Whether `text[start..end]` is part of a longer word, time or address. Either something visible
// comes right before it, or what runs on from it is more than the punctuation that ends a phrase.
spec fn is_inside_ascii_word(text: [u8], start: Int, end: Int) -> Bool {
  require 0 <= start <= end <= text.size

  (start > 0 and is_visible_ascii(text[start - 1])) or any last in end..text.size {
    text[last] is not ('.' | ',' | '!' | '?' | ')')
      and every at in end..=last { is_visible_ascii(text[at]) }
  }
}

spec fn is_visible_ascii(byte: u8) -> Bool { '!' <= byte <= '~' }
