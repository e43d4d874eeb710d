// Finds the emoticons that a text would hold if it were typed in other capitals. Only the search
// for clashes needs that, since a name is read in any capitals and an emoticon isn't.
part proofs/caseless_emoticons

import ./emoticons {
  Emoticons, closes_word, ends_in_space, find_alone, is_word_start, is_word_then_parenthesis,
  next_depth,
}
import ./proofs/capitals { are_alike }

pub type CaselessEmoticons {
  pub readonly emoticons: read Emoticons,
  by_lowercase: Map<Text, List<Text>>,
}
  claim every emoticon, _ in @emoticons.sequence_by_emoticon {
    @by_lowercase.get(emoticon.lower_ascii()) is some(listed) and listed.has(emoticon)
  }

  claim every lower, listed in @by_lowercase {
    every emoticon in listed { emoticon.lower_ascii() == lower }
  }

pub fn CaselessEmoticons.new(emoticons: Emoticons) -> CaselessEmoticons {
  claim identical(result.emoticons, emoticons)

  var by_lowercase = Map<Text, List<Text>>()
  by_lowercase.reserve(emoticons.sequence_by_emoticon.size)
  for emoticon, _ in emoticons.sequence_by_emoticon {
    by_lowercase.get_or_insert(emoticon.lower_ascii(), []).push(emoticon)
  }

  CaselessEmoticons { emoticons, by_lowercase }
}

// Returns each emoticon that would stand alone at `start`, if the lowercase text `lower` had that
// emoticon's capitals there. It's inline because it's asked of every byte of every name.
pub inline fn CaselessEmoticons.alike_at(self, lower: Str, start: Size, depth: Size) -> List<Text> {
  require start < lower.size
  claim every emoticon in result {
    lower.slice(start, start + emoticon.size) == emoticon.lower_ascii()
  }

  claim lists_all_alike(@emoticons, lower, start, depth, result)

  if not lower.is_boundary(start) or not is_word_start(lower[..start]) { return [] }

  first = lower[start]
  alike = @alike_by_first_byte(lower, start, depth, first)
  if not first.is_letter() { return alike }
  alike + @alike_by_first_byte(lower, start, depth, first.upper_ascii())
}

// Tries just the sizes of the emoticons that begin with `first`.
inline fn CaselessEmoticons.alike_by_first_byte(
  self,
  lower: Str,
  start: Size,
  depth: Size,
  first: u8,
) -> List<Text> {
  proved require start < lower.size
  claim every emoticon in result {
    lower.slice(start, start + emoticon.size) == emoticon.lower_ascii()
  }

  claim every emoticon, _ in @emoticons.sequence_by_emoticon {
    if emoticon[0] == first and could_stand_alone(emoticon, lower, start, depth) {
      result.has(emoticon)
    }
  }

  sizes = @emoticons.sizes_that_fit(first, lower.size - start)
  var alike = List<Text>()
  for at, size in sizes {
    invariant every emoticon, _ in @emoticons.sequence_by_emoticon {
      if sizes[..at].has(emoticon.size) and could_stand_alone(emoticon, lower, start, depth) {
        alike.has(emoticon)
      }
    }

    if find_alone(@by_lowercase, lower, start, start + size, depth) is some(listed) {
      alike.extend(listed)
    }
  }

  alike
}
