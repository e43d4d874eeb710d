// Finds a name or an emoticon that the other conversion would misread.
//
// A table is refused only for a word that the real conversion has misread. A name has too many
// spellings in capitals to convert them all, so only those with an emoticon in them are tried.
part proofs/clashes

import ./caseless_emoticons { CaselessEmoticons, byte_is_kept_or_listed, lists_all_alike }
import ./emoticons { Emoticons, next_depth }
import ./entry { Entry, TableError }
import ./names { Names }
import ./proofs/capitals { alike_in_lowercase, are_alike }
import ./tones

// Whether each conversion leaves every word of the other's alone, or gives its own emoji.
pub spec fn is_free_of_clashes(rows: [Entry], names: Names, emoticons: Emoticons) -> Bool {
  every entry in rows {
    (every alias in entry.aliases {
      name = [':'] + alias.bytes + [':']
      fixed = if names.is_exact(alias) { name.size } else { 0 }
      is_never_misread(emoticons, name, fixed, entry.sequence)
        and if entry.tones is not none {
          every tone in 2..7 {
            is_never_misread(
              emoticons,
              name + tones.suffix(tone),
              fixed,
              tones.toned(entry.sequence, tone),
            )
          }
        }
    })
      and every typed in entry.emoticons {
        names.decoded(typed) == typed or names.decoded(typed) == entry.sequence
      }
  }
}

// The same for `name` in any capitals, past its first `fixed` bytes.
spec fn is_never_misread(emoticons: Emoticons, name: [u8], fixed: Int, sequence: [u8]) -> Bool {
  every typed: Text {
    if is_spelling(typed, name, fixed) { is_kept_or_becomes(emoticons, typed, sequence) }
  }
}

spec fn is_spelling(typed: [u8], name: [u8], fixed: Int) -> Bool {
  are_alike(typed, name) and every at in 0..name.size { at >= fixed or typed[at] == name[at] }
}

spec fn is_kept_or_becomes(emoticons: Emoticons, name: [u8], sequence: [u8]) -> Bool {
  emoticons.converted(name, 0, 0) == name or emoticons.converted(name, 0, 0) == sequence
}

// `names` and `emoticons` are those of `rows`.
pub fn check(rows: [Entry], names: Names, emoticons: Emoticons) {
  claim succeeds == is_free_of_clashes(rows, names, emoticons)

  caseless = CaselessEmoticons(emoticons)
  for entry in rows {
    for alias in entry.aliases {
      fixed = if names.is_exact(alias) { alias.size + 2 } else { 0 }
      check_name(caseless, alias, ":{alias}:", fixed, entry.sequence)
      if entry.tones is none { continue }
      for tone in 2..7 {
        name = ":{alias}::{tones.suffix_word(tone)}:"
        check_name(caseless, alias, name, fixed, tones.with_tone(entry.sequence, tone))
      }
    }

    for emoticon in entry.emoticons {
      if names.first_in(emoticon) is some(alias)
          and is_misread(entry.sequence, emoticon, names.decode(emoticon)) {
        fail TableError.clash(alias, emoticon)
      }
    }
  }
}

// `name` is made from `alias`, and stands for `sequence`. Past its first `fixed` bytes, it's read
// in any capitals.
fn check_name(caseless: CaselessEmoticons, alias: Str, name: Str, fixed: Size, sequence: Str) {
  claim succeeds == is_never_misread(caseless.emoticons, name, fixed, sequence)

  emoticons = caseless.emoticons
  lower = name.lower_ascii()
  var depth: Size = 0
  for start in 0..name.size {
    invariant depth <= start

    // A spelling that's misread is found where its first emoticon begins.
    invariant is_clear_up_to(emoticons, name, fixed, sequence, start, depth)

    alike = caseless.alike_at(lower, start, depth)
    for emoticon in alike {
      if misread_with(emoticons, name, fixed, start, emoticon, sequence) is not none {
        fail TableError.clash(alias, emoticon)
      }
    }

    proof next_byte_is_clear(emoticons, name, fixed, sequence, start, depth, alike)
    depth = next_depth(depth, lower[start])
  }
}

// Returns a spelling of `name` that has `emoticon` at `start`, and is misread.
fn misread_with(
  emoticons: Emoticons,
  name: Str,
  fixed: Size,
  start: Size,
  emoticon: Str,
  sequence: Str,
) -> Text? {
  proved require fits(name, start, emoticon)
  claim if result is none {
    is_harmless(emoticons, name, fixed, start, emoticon, sequence)
  }

  claim if result is some(typed) {
    is_spelling(typed, name, fixed) and not is_kept_or_becomes(emoticons, typed, sequence)
  }

  end = start + emoticon.size
  for at in start..min(end, fixed) {
    if name[at] != emoticon[at - start] { return none }
  }

  var letters = List<Size>()
  for at in fixed..name.size {
    invariant every i in letters {
      fixed <= i < name.size and name[i].is_letter() and not (start <= i < end)
    }

    invariant every i in fixed..min(at, name.size) {
      letters.has(i) or not name[i].is_letter() or start <= i < end
    }

    if name[at].is_letter() and not (start <= at < end) { letters.push(at) }
  }

  typed = "{name[..start]}{emoticon}{name[end..]}"
  prove is_spelling(typed, name, fixed)
  prove every other: Text {
    if is_spelling(other, name, fixed) and other.bytes[start..].starts_with(emoticon) {
      differs_only_at(other, typed, letters)
    }
  }

  first_misread(emoticons, typed, letters, sequence)
}

// Tries `typed` with the letters at these positions in either case. Each of those spellings has an
// emoticon in it, so it's misread unless the table lists all of it as an emoticon. That limits the
// tries to one more than the table has emoticons, and the depth to their logarithm.
// allow(deep-input): each further level takes twice as many emoticons.
fn first_misread(emoticons: Emoticons, typed: Str, letters: [Size], sequence: Str) -> Text? {
  proved require every at in letters { at < typed.size and typed[at].is_letter() }
  decreases letters.size
  claim if result is none { is_safe_at(emoticons, typed, letters, sequence) }
  claim if result is some(found) {
    differs_only_at(found, typed, letters) and not is_kept_or_becomes(emoticons, found, sequence)
  }

  if is_misread(sequence, typed, emoticons.convert(typed)) { return typed }
  for count, at in letters {
    invariant is_safe_at(emoticons, typed, letters[..count], sequence)

    other = with_other_case(typed, at)
    if first_misread(emoticons, other, letters[..count], sequence) is some(found) { return found }

    proof both_cases_are_safe(emoticons, typed, other, letters, count, sequence)
  }

  none
}

fn with_other_case(text: Str, at: Size) -> Text {
  proved require at < text.size and text[at].is_letter()
  claim has_other_case(result, text, at)

  letter = text[at..at + 1]
  other = if text[at] is 'a'..='z' { letter.upper_ascii() } else { letter.lower_ascii() }
  "{text[..at]}{other}{text[at + 1..]}"
}

fn is_misread(sequence: Str, word: Str, converted: Str) -> Bool {
  converted != word and converted != sequence
}
