// Says which emoticons have to be found, and proves that no other stands alone in any capitals.
part of caseless_emoticons

// Whether `emoticon` would stand alone at `start`, if `lower` had its capitals there.
spec fn could_stand_alone(emoticon: Str, lower: Str, start: Size, depth: Int) -> Bool {
  end = start + emoticon.size
  lower.slice(start, end) is some(typed)
    and typed == emoticon.lower_ascii()
    and ends_in_space(lower.bytes[..start])
    and closes_word(lower.bytes[end..])
    and not (depth > 0 and is_word_then_parenthesis(typed))
}

pub spec fn lists_all_alike(
  emoticons: Emoticons,
  lower: Str,
  start: Size,
  depth: Int,
  alike: [Text],
) -> Bool {
  every emoticon, _ in emoticons.sequence_by_emoticon {
    if could_stand_alone(emoticon, lower, start, depth) { alike.has(emoticon) }
  }
}

// In any capitals, either the byte at `start` is copied, or one of `alike` is there.
pub proof fn byte_is_kept_or_listed(
  emoticons: Emoticons,
  text: Str,
  lower: Str,
  start: Size,
  depth: Size,
  alike: [Text],
) {
  require start < text.size, depth < Size.max_items(), lower == text.lower_ascii()
  require lists_all_alike(emoticons, lower, start, depth, alike)
  claim emoticons.converted(text, start, depth)
      == [text[start]] + emoticons.converted(text, start + 1, next_depth(depth, lower[start]))
    or any emoticon in alike { text.bytes[start..].starts_with(emoticon) }

  end = emoticons.longest_end(text, start, text.size, depth)
  if end > start {
    emoticon = text.bytes[start..end]
    utf8_match(text, emoticon, start)
    capitals_close_no_word(text.bytes[end..], lower.bytes[end..])
    prove could_stand_alone(text[start..end], lower, start, depth)
  }
}

proof fn capitals_close_no_word(text: [u8], other: [u8]) {
  require are_alike(text, other), closes_word(text)
  claim closes_word(other)
}
