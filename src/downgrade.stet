// Rewrites a text for a device that can't show the newest emoji.
import ./catalog { Catalog }
import ./entry { Entry }
import ./sequences
import ./version { Version }

pub fn rewrite(catalog: Catalog, text: Str, device: Version) -> Text {
  // A text with nothing too new in it arrives as it was sent, whatever unknown emoji it has.
  claim if sequences.find_all(text) returns spans
      and every span in spans { not is_too_new(catalog, text[span.start..span.end], device) } {
    result == text
  }

  // `previous` is the emoji that `out` ends with. It's empty after plain text or a name.
  var out = "", done: Size = 0, previous: Str = ""
  for span in sequences.find_all(text) {
    if done < span.start {
      out.add(text[done..span.start])
      previous = ""
    }

    sequence = text[span.start..span.end]
    if catalog.find(sequence) is some(entry) and entry.version > device {
      // A substitute could merge with a neighbor into some other emoji, as 🇬🇧 would after 🇦.
      if substitute(catalog, entry, device) is some(simpler)
          and not sequences.would_merge(previous, simpler.sequence)
          and not would_merge_with_next(catalog, simpler.sequence, text[span.end..], device) {
        out.add(simpler.sequence)
        previous = simpler.sequence
      } else {
        name = entry.aliases.first() else panic("a table refuses an entry with no alias")
        out.add(":{name}:")
        previous = ""
      }
    } else {
      out.add(sequence)
      previous = sequence
    }

    done = span.end
  }

  out.add(text[done..])
  out
}

spec fn is_too_new(catalog: Catalog, sequence: Str, device: Version) -> Bool {
  catalog.find(sequence) is some(entry) and entry.version > device
}

// Whether `sequence` would merge with the emoji that `rest` begins with. One that's too new doesn't
// count: the device won't get it, and its substitute is checked against `sequence` in its turn.
fn would_merge_with_next(catalog: Catalog, sequence: Str, rest: Str, device: Version) -> Bool {
  next = sequences.leading(rest)
  sequences.would_merge(sequence, next)
    and not (catalog.find(next) is some(entry) and entry.version > device)
}

// Follows the fallbacks from `entry` to an emoji that the device can show, if they lead to one.
fn substitute(catalog: Catalog, entry: Entry, device: Version) -> read Entry? {
  claim if result is some(simpler) { simpler.version <= device }

  // A table's fallbacks may lead in a circle.
  var current: read Entry = entry, tried = Set<Text>()
  while current.version > device {
    if not tried.add(current.sequence) { return none }
    current = try match current.fallback {
      :automatic => simplified(catalog, current.sequence, device)
      :emoji(sequence) => catalog.find(sequence)
      :name => none
    }
  }

  current
}

// Returns the closest simpler form that the device can show, or that has a fallback of its own.
fn simplified(catalog: Catalog, sequence: Str, device: Version) -> read Entry? {
  from catalog

  for form in sequences.simpler_forms(sequence) {
    found = catalog.find_spelling_where(
      form,
      entry => entry.version <= device or entry.fallback is not :automatic,
    )
    if found is not none { return found }
  }

  none
}
