// Says what an older device has to get, and proves that the rewritten text is that.
part of downgrade

// Reads what's `sent` beside the original `text`, finding its emoji as the device would. `previous`
// is the emoji that the device got just before, if any.
pub spec fn is_safe_rewrite(
  catalog: Catalog,
  device: Version,
  text: [u8],
  sent: [u8],
  previous: [u8],
) -> Bool {
  decreases text.size

  if text.size == 0 { return sent.size == 0 }
  size = sequence_size(text)
  got = sent[..sequence_size(sent)]

  // Plain text is copied, and is still plain.
  if size == 0 {
    return sent.size > 0
      and sent[0] == text[0]
      and got.size == 0
      and is_safe_rewrite(catalog, device, text[1..], sent[1..], [])
  }

  // An emoji arrives as one whole emoji, which is itself unless it's too new.
  picture = picture_for(catalog, device, text[..size])
  if got.size > 0 {
    return picture == some(got)
      and is_safe_rewrite(catalog, device, text[size..], sent[got.size..], got)
  }

  // Or else it's named, but only if its substitute couldn't have stood in that very place.
  entry = newer_entry(catalog, device, text[..size]) else return false
  name = name_for(entry)
  if not sent.starts_with(name) { return false }
  after = sent[name.size..]
  (if picture is some(simpler) { merges(previous, simpler) or merges(simpler, after) })
    and is_safe_rewrite(catalog, device, text[size..], after, [])
}

pub spec fn is_too_new(catalog: Catalog, sequence: Str, device: Version) -> Bool {
  catalog.find(sequence) is some(entry) and entry.version > device
}

// The entry for `sequence`, if it's too new.
spec fn newer_entry(catalog: Catalog, device: Version, sequence: [u8]) -> Entry? {
  if sequence.size <= Size.max_items()
      and is_utf8(sequence)
      and catalog.find(sequence) is some(entry)
      and entry.version > device {
    entry
  } else {
    none
  }
}

// The emoji that the device can show for `sequence`, if there's one.
spec fn picture_for(catalog: Catalog, device: Version, sequence: [u8]) -> [u8]? {
  entry = newer_entry(catalog, device, sequence) else return sequence
  simpler = try substitute(catalog, entry, device)
  simpler.sequence.bytes
}

spec fn name_for(entry: Entry) -> [u8] {
  if entry.aliases.size > 0 { [':'] + entry.aliases[0].bytes + [':'] } else { [':'] + [':'] }
}

// What the code writes for `text`, when `previous` is the emoji that it has just written.
spec fn rewritten(catalog: Catalog, device: Version, text: [u8], previous: [u8]) -> [u8] {
  decreases text.size

  if text.size == 0 { return [] }
  size = sequence_size(text)
  if size == 0 { return [text[0]] + rewritten(catalog, device, text[1..], []) }

  rest = text[size..]
  entry = newer_entry(catalog, device, text[..size])
    else return text[..size] + rewritten(catalog, device, rest, text[..size])
  if picture_for(catalog, device, text[..size]) is some(simpler)
      and not merges(previous, simpler)
      and not merges_with_kept(catalog, device, simpler, rest) {
    simpler + rewritten(catalog, device, rest, simpler)
  } else {
    name_for(entry) + rewritten(catalog, device, rest, [])
  }
}

spec fn merges_with_kept(catalog: Catalog, device: Version, sequence: [u8], rest: [u8]) -> Bool {
  next = rest[..sequence_size(rest)]
  merges(sequence, next) and newer_entry(catalog, device, next) is none
}

proof fn picture_is_showable(catalog: Catalog, device: Version, sequence: [u8]) {
  require sequences.is_whole(sequence)
  claim if picture_for(catalog, device, sequence) is some(picture) {
    sequences.is_whole(picture) and newer_entry(catalog, device, picture) is none
  }
}

proof fn plain_text_is_copied(
  catalog: Catalog,
  device: Version,
  text: [u8],
  at: Int,
  previous: [u8],
) {
  require 0 <= at <= text.size
  decreases text.size - at

  spec start = sequences.next_start(text, at)
  claim if at < start {
    rewritten(catalog, device, text[at..], previous)
      == text[at..start] + rewritten(catalog, device, text[start..], [])
  }

  if at < start { plain_text_is_copied(catalog, device, text, at + 1, []) }
}

// What's written for an emoji begins with its name, or with a picture that was checked.
proof fn emoji_is_written_first(catalog: Catalog, device: Version, text: [u8], previous: [u8]) {
  require starts_emoji(text)

  spec sent = rewritten(catalog, device, text, previous)
  spec sequence = text[..sequence_size(text)]
  spec is_kept = newer_entry(catalog, device, sequence) is none
  claim sent.size > 0
  claim (not is_kept and sent[0] == ':')
    or (picture_for(catalog, device, sequence) is some(picture)
      and starts_emoji(picture)
      and starts_emoji(sent)
      and first_point(sent) == first_point(picture)
      and (is_kept or not merges(previous, picture)))

  sequences.leading_is_whole(text)
  picture_is_showable(catalog, device, sequence)
  if picture_for(catalog, device, sequence) is some(picture) {
    sequences.start_is_kept(picture, rewritten(catalog, device, text[sequence.size..], picture))
  }
}

proof fn plain_start_stays_plain(catalog: Catalog, device: Version, text: [u8], previous: [u8]) {
  require not starts_emoji(text)

  spec sent = rewritten(catalog, device, text, previous)
  claim not starts_emoji(sent) and first_point(sent) == first_point(text)

  if text.size > 0 {
    start = sequences.next_start(text, 0)
    plain_text_is_copied(catalog, device, text, 0, previous)
    if start < text.size { emoji_is_written_first(catalog, device, text[start..], []) }

    // What's written next can't turn the plain text's last digit into a keycap.
    sequences.plain_start_is_kept(text[..start], rewritten(catalog, device, text[start..], []))
  }
}

// `picture` is written in place of `original`, which `rest` follows in the text.
proof fn picture_stays_whole(
  catalog: Catalog,
  device: Version,
  original: [u8],
  picture: [u8],
  rest: [u8],
) {
  require sequences.is_whole(original), sequences.is_whole(picture), not merges(original, rest)
  require picture == original or not merges_with_kept(catalog, device, picture, rest)

  spec after = rewritten(catalog, device, rest, picture)
  claim not merges(picture, after)

  if starts_emoji(rest) {
    next = rest[..sequence_size(rest)]
    sequences.only_the_start_matters(picture, rest, next)
    emoji_is_written_first(catalog, device, rest, picture)
    if after[0] == ':' {
      sequences.nothing_merges_with_a_colon(picture, after)
    } else if picture_for(catalog, device, next) is some(next_picture) {
      sequences.only_the_start_matters(picture, after, next_picture)
    }
  } else {
    plain_start_stays_plain(catalog, device, rest, picture)
    sequences.plain_text_treats_all_alike(picture, original, rest)
  }
}

// A substitute that was refused because of the next emoji would really have merged.
proof fn refusal_is_needed(catalog: Catalog, device: Version, picture: [u8], rest: [u8]) {
  require sequences.is_whole(picture), merges_with_kept(catalog, device, picture, rest)
  claim merges(picture, rewritten(catalog, device, rest, []))

  next = rest[..sequence_size(rest)]
  if starts_emoji(rest) {
    sequences.only_the_start_matters(picture, rewritten(catalog, device, rest, []), next)
  }
}

proof fn rewritten_is_safe(catalog: Catalog, device: Version, text: [u8], previous: [u8]) {
  decreases text.size

  spec sent = rewritten(catalog, device, text, previous)
  claim is_safe_rewrite(catalog, device, text, sent, previous)

  if starts_emoji(text) {
    sequence = text[..sequence_size(text)]
    rest = text[sequence.size..]
    sequences.leading_is_whole(text)
    newer = newer_entry(catalog, device, sequence)
    if picture_for(catalog, device, sequence) is some(picture)
        and (newer is none
          or not (merges(previous, picture) or merges_with_kept(catalog, device, picture, rest))) {
      picture_stays_whole(catalog, device, sequence, picture, rest)
      rewritten_is_safe(catalog, device, rest, picture)
    } else if newer is some(entry) {
      rewritten_is_safe(catalog, device, rest, [])
      prove sequence_size(sent) == 0
      if picture_for(catalog, device, sequence) is some(picture) and not merges(previous, picture) {
        refusal_is_needed(catalog, device, picture, rest)
      }
    }
  } else if text.size > 0 {
    plain_start_stays_plain(catalog, device, text, previous)
    rewritten_is_safe(catalog, device, text[1..], [])
  }
}

// Whether none of the emoji that are found in `text` is too new.
spec fn is_showable(catalog: Catalog, device: Version, text: [u8]) -> Bool {
  decreases text.size

  if text.size == 0 { return true }
  size = sequence_size(text)
  (size == 0 or newer_entry(catalog, device, text[..size]) is none)
    and is_showable(catalog, device, text[max(size, 1)..])
}

proof fn plain_text_is_showable(
  catalog: Catalog,
  device: Version,
  text: [u8],
  start: Int,
  end: Int,
) {
  require 0 <= start <= end <= text.size, every at in start..end { not starts_emoji(text[at..]) }
  decreases end - start
  claim is_showable(catalog, device, text[start..]) == is_showable(catalog, device, text[end..])

  if start < end {
    plain_text_is_showable(catalog, device, text, start + 1, end)
  }
}

proof fn safe_rewrite_is_showable(
  catalog: Catalog,
  device: Version,
  text: [u8],
  sent: [u8],
  previous: [u8],
) {
  require catalog.has_plain_names(), is_safe_rewrite(catalog, device, text, sent, previous)
  decreases text.size
  claim is_showable(catalog, device, sent)

  size = sequence_size(text)
  got = sent[..sequence_size(sent)]
  if size == 0 {
    if text.size > 0 {
      safe_rewrite_is_showable(catalog, device, text[1..], sent[1..], [])
    }
  } else if got.size > 0 {
    // A substitute is an entry of its own, so looking it up again finds that it's old enough.
    sequences.leading_is_whole(text)
    picture_is_showable(catalog, device, text[..size])
    safe_rewrite_is_showable(catalog, device, text[size..], sent[got.size..], got)
  } else if newer_entry(catalog, device, text[..size]) is some(entry) {
    name = name_for(entry)
    after = sent[name.size..]
    sequences.name_is_plain(entry.aliases[0], after)
    plain_text_is_showable(catalog, device, sent, 0, name.size)
    safe_rewrite_is_showable(catalog, device, text[size..], after, [])
  }
}

proof fn later_spans_are_showable(
  catalog: Catalog,
  device: Version,
  text: [u8],
  spans: [sequences.Span],
  count: Int,
) {
  require 0 <= count <= spans.size, sequences.are_all_sequences(spans, text)
  require is_showable(catalog, device, text[sequences.end_of_first(spans, count)..])
  decreases spans.size - count
  claim every i in count..spans.size {
    newer_entry(catalog, device, text[spans[i].start..spans[i].end]) is none
  }

  if count < spans.size {
    span = spans[count]
    plain_text_is_showable(catalog, device, text, sequences.end_of_first(spans, count), span.start)
    later_spans_are_showable(catalog, device, text, spans, count + 1)
  }
}

pub proof fn nothing_sent_is_too_new(
  catalog: Catalog,
  device: Version,
  text: Str,
  sent: Str,
  spans: [sequences.Span],
) {
  require catalog.has_plain_names(), is_safe_rewrite(catalog, device, text, sent, [])
  require sequences.are_all_sequences(spans, sent), every span in spans { span.is_inside(sent) }
  claim every span in spans { not is_too_new(catalog, sent[span.start..span.end], device) }

  safe_rewrite_is_showable(catalog, device, text, sent, [])
  later_spans_are_showable(catalog, device, sent, spans, 0)
}
