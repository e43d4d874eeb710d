// Finds a name or an emoticon that the other conversion would misread.
//
// Each word is put through the real conversion, so there's no second account here of when an
// emoticon stands alone or a name is read.
import ./emoticons { Emoticons }
import ./entry { Entry, TableError }
import ./names { Names }
import ./tones

// Whether each conversion leaves every word of the other's alone, or gives its own emoji.
pub spec fn is_free_of_clashes(rows: [Entry], names: Names, emoticons: Emoticons) -> Bool {
  every entry in rows {
    (every alias in entry.aliases {
      name = [':'] + alias.bytes + [':']
      is_kept_or_becomes(emoticons, name, entry.sequence)
        and if entry.tones is not none {
          every tone in 2..7 {
            is_kept_or_becomes(
              emoticons,
              name + tones.suffix(tone),
              tones.toned(entry.sequence, tone),
            )
          }
        }
    })
      and every typed in entry.emoticons {
        names.decoded(typed) == typed or names.decoded(typed) == entry.sequence
      }
  }
}

spec fn is_kept_or_becomes(emoticons: Emoticons, name: [u8], sequence: [u8]) -> Bool {
  emoticons.converted(name, 0, 0) == name or emoticons.converted(name, 0, 0) == sequence
}

// `names` and `emoticons` are those of `rows`.
pub fn check(rows: [Entry], names: Names, emoticons: Emoticons) {
  claim succeeds == is_free_of_clashes(rows, names, emoticons)

  for entry in rows {
    for alias in entry.aliases {
      check_name(emoticons, alias, ":{alias}:", entry.sequence)
      if entry.tones is none { continue }
      for tone in 2..7 {
        name = ":{alias}::{tones.suffix_word(tone)}:"
        check_name(emoticons, alias, name, tones.with_tone(entry.sequence, tone))
      }
    }

    for emoticon in entry.emoticons {
      if names.first_in(emoticon) is some(alias)
          and is_misread(entry.sequence, emoticon, names.decode(emoticon)) {
        fail TableError.clash(alias, emoticon)
      }
    }
  }
}

// `name` is made from `alias`, and stands for `sequence`.
fn check_name(emoticons: Emoticons, alias: Str, name: Str, sequence: Str) {
  claim succeeds == is_kept_or_becomes(emoticons, name, sequence)

  if emoticons.first_in(name) is some(emoticon)
      and is_misread(sequence, name, emoticons.convert(name)) {
    fail TableError.clash(alias, emoticon)
  }
}

fn is_misread(sequence: Str, word: Str, converted: Str) -> Bool {
  converted != word and converted != sequence
}
