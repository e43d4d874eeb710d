// Finds a name or an emoticon that the other conversion would misread.
//
// A table is refused only for a word that the real conversion has misread. A name has too many
// spellings in capitals to convert them all, so only those with an emoticon in them are tried.
import ./emoticons { Emoticons, next_depth }
import ./entry { Entry, TableError }
import ./names { Names }
import ./tones

// Whether each conversion leaves every word of the other's alone, or gives its own emoji.
pub spec fn is_free_of_clashes(rows: [Entry], names: Names, emoticons: Emoticons) -> Bool {
  every entry in rows {
    (every alias in entry.aliases {
      name = [':'] + alias.bytes + [':']
      is_kept_or_becomes(emoticons, name, entry.sequence)
        and if entry.tones is not none {
          every tone in 2..7 {
            is_kept_or_becomes(
              emoticons,
              name + tones.suffix(tone),
              tones.toned(entry.sequence, tone),
            )
          }
        }
    })
      and every typed in entry.emoticons {
        names.decoded(typed) == typed or names.decoded(typed) == entry.sequence
      }
  }
}

spec fn is_kept_or_becomes(emoticons: Emoticons, name: [u8], sequence: [u8]) -> Bool {
  emoticons.converted(name, 0, 0) == name or emoticons.converted(name, 0, 0) == sequence
}

// `names` and `emoticons` are those of `rows`.
pub fn check(rows: [Entry], names: Names, emoticons: Emoticons) {
  claim succeeds == is_free_of_clashes(rows, names, emoticons)

  for entry in rows {
    for alias in entry.aliases {
      fixed = if names.is_exact(alias) { alias.size + 2 } else { 0 }
      check_name(emoticons, alias, ":{alias}:", fixed, entry.sequence)
      if entry.tones is none { continue }
      for tone in 2..7 {
        name = ":{alias}::{tones.suffix_word(tone)}:"
        check_name(emoticons, alias, name, fixed, tones.with_tone(entry.sequence, tone))
      }
    }

    for emoticon in entry.emoticons {
      if names.first_in(emoticon) is some(alias)
          and is_misread(entry.sequence, emoticon, names.decode(emoticon)) {
        fail TableError.clash(alias, emoticon)
      }
    }
  }
}

// `name` is made from `alias`, and stands for `sequence`. Past its first `fixed` bytes, it's read
// in any capitals.
fn check_name(emoticons: Emoticons, alias: Str, name: Str, fixed: Size, sequence: Str) {
  lower = name.lower_ascii()
  var depth: Size = 0
  for start in 0..name.size {
    for emoticon in emoticons.alike_at(lower, start, depth) {
      if misread_with(emoticons, name, fixed, start, emoticon, sequence) is not none {
        fail TableError.clash(alias, emoticon)
      }
    }

    depth = next_depth(depth, name[start])
  }
}

// Returns a spelling of `name` that has `emoticon` at `start`, and is misread.
fn misread_with(
  emoticons: Emoticons,
  name: Str,
  fixed: Size,
  start: Size,
  emoticon: Str,
  sequence: Str,
) -> Text? {
  end = start + emoticon.size
  for at in start..min(end, fixed) {
    if name[at] != emoticon[at - start] { return none }
  }

  var letters = List<Size>()
  for at in fixed..name.size {
    if name[at].is_letter() and not (start <= at < end) { letters.push(at) }
  }

  first_misread(emoticons, "{name[..start]}{emoticon}{name[end..]}", letters, sequence)
}

// Tries `typed` with the letters at these positions in either case. Each of those spellings has an
// emoticon in it, so it's misread unless the table lists all of it as an emoticon. That limits the
// tries to one more than the table has emoticons, and the depth to their logarithm.
fn first_misread(emoticons: Emoticons, typed: Str, letters: [Size], sequence: Str) -> Text? {
  if is_misread(sequence, typed, emoticons.convert(typed)) { return typed }
  for count, at in letters {
    if first_misread(emoticons, with_other_case(typed, at), letters[..count], sequence)
        is some(found) {
      return found
    }
  }

  none
}

fn with_other_case(text: Str, at: Size) -> Text {
  letter = text[at..at + 1]
  other = if text[at] is 'a'..='z' { letter.upper_ascii() } else { letter.lower_ascii() }
  "{text[..at]}{other}{text[at + 1..]}"
}

fn is_misread(sequence: Str, word: Str, converted: Str) -> Bool {
  converted != word and converted != sequence
}
