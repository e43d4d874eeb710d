// Finds a name or an emoticon that the other conversion would misread.
//
// Each word is put through the real conversion, so there's no second account here of when an
// emoticon stands alone or a name is read.
import ./emoticons { Emoticons }
import ./entry { Entry, TableError }
import ./names { Names }

// Whether each conversion leaves every word of the other's alone, or gives its own emoji.
pub spec fn is_free_of_clashes(rows: [Entry], names: Names, emoticons: Emoticons) -> Bool {
  every entry in rows {
    (every alias in entry.aliases {
      name = [':'] + alias.bytes + [':']
      emoticons.converted(name, 0, 0) == name or emoticons.converted(name, 0, 0) == entry.sequence
    })
      and every typed in entry.emoticons {
        names.decoded(typed) == typed or names.decoded(typed) == entry.sequence
      }
  }
}

// `names` and `emoticons` are those of `rows`.
pub fn check(rows: [Entry], names: Names, emoticons: Emoticons) {
  claim succeeds == is_free_of_clashes(rows, names, emoticons)

  for entry in rows {
    for alias in entry.aliases {
      name = ":{alias}:"
      if emoticons.first_in(name) is some(emoticon)
          and is_misread(entry, name, emoticons.convert(name)) {
        fail TableError.clash(alias, emoticon)
      }
    }

    for emoticon in entry.emoticons {
      if names.first_in(emoticon) is some(alias)
          and is_misread(entry, emoticon, names.decode(emoticon)) {
        fail TableError.clash(alias, emoticon)
      }
    }
  }
}

fn is_misread(entry: Entry, word: Str, converted: Str) -> Bool {
  converted != word and converted != entry.sequence
}
