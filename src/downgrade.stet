// Rewrites a text for a device that can't show the newest emoji.
import ./catalog { Catalog }
import ./entry { Entry }
import ./sequences
import ./version { Version }

pub fn rewrite(catalog: Catalog, text: Str, device: Version) -> Text {
  // A text with nothing too new in it arrives as it was sent, whatever unknown emoji it has.
  claim if sequences.find_all(text) returns spans
      and every span in spans { not is_too_new(catalog, text[span.start..span.end], device) } {
    result == text
  }

  var out = "", done: Size = 0, previous_start: Size = 0
  for span in sequences.find_all(text) {
    // Only an emoji that touches this one counts as the previous one.
    if done < span.start {
      out.add(text[done..span.start])
      previous_start = out.size
    }

    sequence = text[span.start..span.end]
    start = out.size
    if catalog.find(sequence) is some(entry) and entry.version > device {
      neighbors = Neighbors {
        previous: out[previous_start..],
        next: sequences.leading(text[span.end..]),
      }

      out.add(replacement(catalog, entry, device, neighbors))
    } else {
      out.add(sequence)
    }

    previous_start = start
    done = span.end
  }

  out.add(text[done..])
  out
}

spec fn is_too_new(catalog: Catalog, sequence: Str, device: Version) -> Bool {
  catalog.find(sequence) is some(entry) and entry.version > device
}

// The emoji that touch one that's being replaced. Each is empty if there's none.
type Neighbors { previous: Str, next: Str }

// A substitute could merge with a neighbor into some other emoji, as 🇬🇧 would after a stray 🇦.
fn Neighbors.would_merge_with(self, sequence: Str) -> Bool {
  sequences.would_merge(@previous, sequence) or sequences.would_merge(sequence, @next)
}

fn replacement(catalog: Catalog, entry: Entry, device: Version, neighbors: Neighbors) -> Text {
  if substitute(catalog, entry, device) is some(simpler)
      and not neighbors.would_merge_with(simpler.sequence) {
    simpler.sequence
  } else {
    name = entry.aliases.first() else panic("a table refuses an entry with no alias")
    ":{name}:"
  }
}

// Follows the fallbacks from `entry` to an emoji that the device can show, if they lead to one.
fn substitute(catalog: Catalog, entry: Entry, device: Version) -> read Entry? {
  claim if result is some(simpler) { simpler.version <= device }

  // A table's fallbacks may lead in a circle.
  var current: read Entry = entry, tried = Set<Text>()
  while current.version > device {
    if not tried.add(current.sequence) { return none }
    current = try match current.fallback {
      :automatic => simplified(catalog, current.sequence, device)
      :emoji(sequence) => catalog.find(sequence)
      :name => none
    }
  }

  current
}

// Returns the closest simpler form that the device can show, or that has a fallback of its own.
fn simplified(catalog: Catalog, sequence: Str, device: Version) -> read Entry? {
  from catalog

  for form in sequences.simpler_forms(sequence) {
    entry = catalog.find_any_spelling(form) else continue
    if entry.version <= device or entry.fallback is not :automatic { return entry }
  }

  none
}
