// Rewrites a text for a device that can't show the newest emoji.
part proofs/downgrade

import ./catalog { Catalog }
import ./entry { Entry }
import ./proofs/points { first_point }
import ./sequences { merges, sequence_size, starts_emoji }
import ./substitutes { can_show, substitute }
import ./version { Version }

pub fn rewrite(catalog: Catalog, text: Str, device: Version) -> Text {
  // Only what's too new is replaced, nothing merges, and no name is needless.
  claim is_safe_rewrite(catalog, device, text, result, [])
  claim result == rewritten(catalog, device, text, [])

  proof rewritten_is_safe(catalog, device, text, [])

  // `previous` is the emoji that `out` ends with. It's empty after plain text or a name.
  var out = "", done: Size = 0, previous: Str = ""
  spans = sequences.find_all(text)
  for at, span in spans {
    invariant done == sequences.end_of_first(spans, at)
    invariant out + rewritten(catalog, device, text[done..], previous)
      == rewritten(catalog, device, text, [])

    proof plain_text_is_copied(catalog, device, text, done, previous)
    if done < span.start {
      out.add(text[done..span.start])
      previous = ""
    }

    sequence = text[span.start..span.end]
    if find_too_new(catalog, sequence, device) is some(entry) {
      // A substitute could merge with a neighbor into some other emoji, as 🇬🇧 would after 🇦.
      if substitute(catalog, entry, device) is some(simpler)
          and not sequences.would_merge(previous, simpler.sequence)
          and not would_merge_with_next(catalog, simpler.sequence, text[span.end..], device) {
        out.add(simpler.sequence)
        previous = simpler.sequence
      } else {
        name = entry.aliases.first() else panic("a table refuses an entry with no alias")
        out.add(":{name}:")
        previous = ""
      }
    } else {
      out.add(sequence)
      previous = sequence
    }

    done = span.end
  }

  proof plain_text_is_copied(catalog, device, text, done, previous)
  out.add(text[done..])
  out
}

// Returns the entry for `sequence`, if the table knows it and the device can't show it.
fn find_too_new(catalog: Catalog, sequence: Str, device: Version) -> read Entry? {
  from catalog

  entry = try catalog.find(sequence)
  if can_show(device, entry) { none } else { entry }
}

// Whether `sequence` would merge with the emoji that `rest` begins with. One that's too new doesn't
// count: the device won't get it, and its substitute is checked against `sequence` in its turn.
fn would_merge_with_next(catalog: Catalog, sequence: Str, rest: Str, device: Version) -> Bool {
  claim result == merges_with_kept(catalog, device, sequence, rest)

  next = sequences.leading(rest)
  sequences.would_merge(sequence, next) and find_too_new(catalog, next, device) is none
}
