// Finds a name or an emoticon that the other conversion would misread.
//
// A table is refused only for a word that the real conversion has misread. A mix is a name with one
// choice of capitals, as ":Wave:" and ":wAVE:" are. A name has too many mixes to convert them all,
// so only those with an emoticon in them are tried.
part proofs/clashes

import ./caseless_emoticons { CaselessEmoticons, byte_is_kept_or_listed, lists_all_alike }
import ./emoticons { Emoticons, next_depth }
import ./entry { Entry, TableError }
import ./names { Names }
import ./proofs/capitals { are_alike }
import ./tones { Tone }

// Whether each conversion leaves every word of the other's alone, or gives its own emoji.
pub spec fn is_free_of_clashes(rows: [Entry], names: Names, emoticons: Emoticons) -> Bool {
  every entry in rows {
    (every alias in entry.aliases {
      name = [':'] + alias.bytes + [':']
      exact_size = if names.is_exact(alias) { name.size } else { 0 }
      is_never_misread(emoticons, name, exact_size, entry.sequence)
        and if entry.tones is not none {
          every tone in tones.lightest..=tones.darkest {
            is_never_misread(
              emoticons,
              name + tones.suffix(tone),
              exact_size,
              tones.toned(entry.sequence, tone),
            )
          }
        }
    })
      and every typed in entry.emoticons {
        names.decoded(typed) == typed or names.decoded(typed) == entry.sequence
      }
  }
}

// Whether converting emoticons leaves every mix of `name` alone, or gives `sequence`.
spec fn is_never_misread(
  emoticons: Emoticons,
  name: [u8],
  exact_size: Int,
  sequence: [u8],
) -> Bool {
  every typed: Text {
    if is_mix_of(typed, name, exact_size) { is_kept_or_becomes(emoticons, typed, sequence) }
  }
}

// Whether `typed` differs from `name` only in capitals, and not in its first `exact_size` bytes.
spec fn is_mix_of(typed: [u8], name: [u8], exact_size: Int) -> Bool {
  are_alike(typed, name) and every at in 0..name.size { at >= exact_size or typed[at] == name[at] }
}

spec fn is_kept_or_becomes(emoticons: Emoticons, name: [u8], sequence: [u8]) -> Bool {
  emoticons.converted(name, 0, 0) == name or emoticons.converted(name, 0, 0) == sequence
}

// A name or a toned name that's being checked.
type Name {
  // As the table writes it, with its colons.
  text: Str,

  // How many bytes at its start have the same capitals in every mix.
  exact_size: Size,

  // The emoji that it stands for.
  sequence: Str,
}

// `names` and `emoticons` are those of `rows`.
pub fn check(rows: [Entry], names: Names, emoticons: Emoticons) {
  claim succeeds == is_free_of_clashes(rows, names, emoticons)

  caseless = CaselessEmoticons(emoticons)
  for entry in rows {
    for alias in entry.aliases {
      // An exact alias keeps its capitals, but a suffix after it is still read in any.
      untoned = ":{alias}:"
      exact_size = if names.is_exact(alias) { untoned.size } else { 0 }
      check_name(caseless, alias, Name { text: untoned, exact_size, sequence: entry.sequence })
      if entry.tones is none { continue }
      for tone in tones.lightest..=tones.darkest {
        text = tones.toned_name(alias, tone)
        sequence = tones.with_tone(entry.sequence, tone)
        check_name(caseless, alias, Name { text, exact_size, sequence })
      }
    }

    for emoticon in entry.emoticons {
      if names.first_in(emoticon) is some(alias)
          and is_misread(entry.sequence, emoticon, names.decode(emoticon)) {
        fail TableError.clash(alias, emoticon)
      }
    }
  }
}

// Fails if any mix of `name` is misread, and blames the `alias` that it's made from.
fn check_name(caseless: CaselessEmoticons, alias: Str, name: Name) {
  claim succeeds == is_never_misread(caseless.emoticons, name.text, name.exact_size, name.sequence)

  emoticons = caseless.emoticons
  lower = name.text.lower_ascii()
  var depth: Size = 0
  for start in 0..name.text.size {
    // A mix that's misread is found where its first emoticon begins.
    invariant is_clear_up_to(emoticons, name, start, depth)

    alike = caseless.alike_at(lower, start, depth)
    for emoticon in alike {
      if misread_with(emoticons, name, start, emoticon) is not none {
        fail TableError.clash(alias, emoticon)
      }
    }

    proof next_byte_is_clear(emoticons, name, start, depth, alike)
    depth = next_depth(depth, lower[start])
  }
}

// Returns a mix of `name` that has `emoticon` at `start`, and is misread.
fn misread_with(emoticons: Emoticons, name: Name, start: Size, emoticon: Str) -> Text? {
  proved require fits(name.text, start, emoticon)
  claim if result is none { is_harmless(emoticons, name, start, emoticon) }
  claim if result is some(typed) {
    is_mix_of(typed, name.text, name.exact_size)
      and not is_kept_or_becomes(emoticons, typed, name.sequence)
  }

  // No mix has the emoticon, if its capitals differ from those that are exact.
  end = start + emoticon.size
  for at in start..min(end, name.exact_size) {
    if name.text[at] != emoticon[at - start] { return none }
  }

  // These are the positions of the letters whose case is still free.
  var letters = List<Size>()
  for at in name.exact_size..name.text.size {
    invariant every i in letters {
      name.exact_size <= i < name.text.size and name.text[i].is_letter() and not (start <= i < end)
    }

    invariant every i in name.exact_size..min(at, name.text.size) {
      letters.has(i) or not name.text[i].is_letter() or start <= i < end
    }

    if name.text[at].is_letter() and not (start <= at < end) { letters.push(at) }
  }

  typed = "{name.text[..start]}{emoticon}{name.text[end..]}"

  // So changing those letters reaches every mix that has the emoticon there.
  prove every other: Text {
    if is_mix_of(other, name.text, name.exact_size) and other.bytes[start..].starts_with(emoticon) {
      differs_only_at(other, typed, letters)
    }
  }

  first_misread(emoticons, typed, letters, name.sequence)
}

// Tries `typed` with the letters at these positions in either case, until a mix is misread.
//
// Each mix has an emoticon in it, so it's misread unless the table lists all of it as an emoticon.
// That limits the tries to one more than the table has emoticons.
fn first_misread(emoticons: Emoticons, typed: Str, letters: [Size], sequence: Str) -> Text? {
  proved require every at in letters { at < typed.size and typed[at].is_letter() }
  claim if result is none { is_safe_at(emoticons, typed, letters, sequence) }
  claim if result is some(found) {
    differs_only_at(found, typed, letters) and not is_kept_or_becomes(emoticons, found, sequence)
  }

  if is_misread(sequence, typed, emoticons.convert(typed)) { return typed }

  // Each letter doubles the mixes. Those tried so far all have it as `typed` does, so changing it
  // in each of them gives only new ones.
  var tried: List<Text> = [typed]
  for count, at in letters {
    invariant has_every_mix(tried, typed, letters[..count])
    invariant every mix in tried {
      differs_only_at(mix, typed, letters) and is_kept_or_becomes(emoticons, mix, sequence)
    }

    var changed = List<Text>()
    for done, mix in tried {
      invariant have_other_case(changed, tried[..done], at)
      invariant every other in changed {
        differs_only_at(other, typed, letters) and is_kept_or_becomes(emoticons, other, sequence)
      }

      other = with_other_case(mix, at)
      if is_misread(sequence, other, emoticons.convert(other)) { return other }
      changed.push(other)
    }

    tried.append(changed)
  }

  none
}

fn with_other_case(text: Str, at: Size) -> Text {
  proved require at < text.size and text[at].is_letter()
  claim has_other_case(result, text, at)

  letter = text[at..at + 1]
  other = if text[at] is 'a'..='z' { letter.upper_ascii() } else { letter.lower_ascii() }
  "{text[..at]}{other}{text[at + 1..]}"
}

fn is_misread(sequence: Str, word: Str, converted: Str) -> Bool {
  converted != word and converted != sequence
}
