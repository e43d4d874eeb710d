// Rewrites a text for a device that can't show the newest emoji.
part proofs/downgrade

import ./catalog { Catalog }
import ./entry { Entry, has_plain_name }
import ./proofs/points { first_point }
import ./sequences { merges, sequence_size, starts_emoji }
import ./version { Version }

pub fn rewrite(catalog: Catalog, text: Str, device: Version) -> Text {
  // A text with nothing too new in it arrives as it was sent, whatever unknown emoji it has.
  claim if sequences.find_all(text) returns all
      and every span in all { not is_too_new(catalog, text[span.start..span.end], device) } {
    result == text
  }

  // Only what's too new is replaced, nothing merges, and no name is needless.
  claim is_safe_rewrite(catalog, device, text, result, [])
  claim result == rewritten(catalog, device, text, [])

  proof rewritten_is_safe(catalog, device, text, [])

  // `previous` is the emoji that `out` ends with. It's empty after plain text or a name.
  var out = "", done: Size = 0, previous: Str = ""
  spans = sequences.find_all(text)
  for at, span in spans {
    invariant done == sequences.end_of_first(spans, at)
    invariant out + rewritten(catalog, device, text[done..], previous)
      == rewritten(catalog, device, text, [])

    proof plain_text_is_copied(catalog, device, text, done, previous)
    if done < span.start {
      out.add(text[done..span.start])
      previous = ""
    }

    sequence = text[span.start..span.end]
    if catalog.find(sequence) is some(entry) and entry.version > device {
      // A substitute could merge with a neighbor into some other emoji, as 🇬🇧 would after 🇦.
      if substitute(catalog, entry, device) is some(simpler)
          and not sequences.would_merge(previous, simpler.sequence)
          and not would_merge_with_next(catalog, simpler.sequence, text[span.end..], device) {
        out.add(simpler.sequence)
        previous = simpler.sequence
      } else {
        name = entry.aliases.first() else panic("a table refuses an entry with no alias")
        out.add(":{name}:")
        previous = ""
      }
    } else {
      out.add(sequence)
      previous = sequence
    }

    done = span.end
  }

  proof plain_text_is_copied(catalog, device, text, done, previous)
  out.add(text[done..])
  out
}

pub spec fn is_too_new(catalog: Catalog, sequence: Str, device: Version) -> Bool {
  catalog.find(sequence) is some(entry) and entry.version > device
}

// Whether `sequence` would merge with the emoji that `rest` begins with. One that's too new doesn't
// count: the device won't get it, and its substitute is checked against `sequence` in its turn.
fn would_merge_with_next(catalog: Catalog, sequence: Str, rest: Str, device: Version) -> Bool {
  claim result == merges_with_kept(catalog, device, sequence, rest)

  next = sequences.leading(rest)
  sequences.would_merge(sequence, next)
    and not (catalog.find(next) is some(entry) and entry.version > device)
}

// Follows the fallbacks from `entry` to an emoji that the device can show, if they lead to one.
fn substitute(catalog: Catalog, entry: Entry, device: Version) -> read Entry? {
  claim if result is some(simpler) { simpler.version <= device }
  claim if result is some(simpler) and catalog.lists(entry) { catalog.lists(simpler) }

  // A table's own fallback is obeyed.
  claim if entry.version > device and entry.fallback is :name { result is none }
  claim if entry.version > device
      and entry.fallback is :emoji(sequence)
      and catalog.find(sequence) is some(chosen)
      and chosen.version <= device {
    result == chosen
  }

  // With no fallback, it's a spelling that the device has, or else a spelling's fallback is obeyed.
  claim if next_spelling(catalog, entry, device) is some(other) {
    if other.version <= device {
      result == other
    } else if other.fallback is :emoji(sequence) {
      if catalog.find(sequence) is some(chosen) and chosen.version <= device { result == chosen }
    } else {
      result is none
    }
  }

  // A table's fallbacks may lead in a circle.
  var current: read Entry = entry, tried = Set<Text>()
  while current.version > device {
    invariant entry.fallback is not :name or current == entry

    // The search is before that spelling, at it, or past it.
    invariant if next_spelling(catalog, entry, device) is some(other) {
      (current == entry and tried.is_empty())
        or (current == other and (other.version <= device or not tried.has(other.sequence)))
        or (other.version > device
          and other.fallback is :emoji(sequence)
          and if catalog.find(sequence) is some(chosen) and chosen.version <= device {
            current == chosen
          })
    }

    if not tried.add(current.sequence) { return none }
    current = try match current.fallback {
      :automatic => simplified(catalog, current.sequence, device)
      :emoji(sequence) => catalog.find(sequence)
      :name => none
    }
  }

  current
}

// Returns another spelling that the device can show, or else one that shares its fallback. Failing
// both, it returns the closest simpler form that the device can show, or that has its own fallback.
fn simplified(catalog: Catalog, sequence: Str, device: Version) -> read Entry? {
  from catalog
  claim if result is some(entry) { catalog.lists(entry) }

  respelled = catalog.find_spelling_for(sequence, device)
  if respelled is not none { return respelled }

  for form in sequences.simpler_forms(sequence) {
    found = catalog.find_spelling_where(
      form,
      entry => entry.version <= device or entry.fallback is not :automatic,
    )
    if found is not none { return found }
  }

  none
}
