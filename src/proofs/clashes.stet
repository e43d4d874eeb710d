// Proves that the spellings which aren't tried can't be misread.
part of clashes

// Whether no spelling of `name` that's misread has anything converted before `start`.
spec fn is_clear_up_to(
  emoticons: Emoticons,
  name: Str,
  fixed: Int,
  sequence: Str,
  start: Int,
  depth: Int,
) -> Bool {
  require 0 <= start <= name.size

  every typed: Text {
    if is_spelling(typed, name, fixed) and not is_kept_or_becomes(emoticons, typed, sequence) {
      emoticons.converted(typed, 0, 0)
        == typed.bytes[..start] + emoticons.converted(typed, start, depth)
    }
  }
}

// Whether no spelling of `name` that has `emoticon` at `start` is misread.
spec fn is_harmless(
  emoticons: Emoticons,
  name: Str,
  fixed: Int,
  start: Int,
  emoticon: Str,
  sequence: Str,
) -> Bool {
  require 0 <= start <= name.size

  every typed: Text {
    if is_spelling(typed, name, fixed) and typed.bytes[start..].starts_with(emoticon) {
      is_kept_or_becomes(emoticons, typed, sequence)
    }
  }
}

proof fn next_byte_is_clear(
  emoticons: Emoticons,
  name: Str,
  fixed: Size,
  sequence: Str,
  start: Size,
  depth: Size,
  alike: [Text],
) {
  require depth <= start < name.size, is_clear_up_to(emoticons, name, fixed, sequence, start, depth)
  require every emoticon in alike {
    is_harmless(emoticons, name, fixed, start, emoticon, sequence)
  }

  require lists_all_alike(emoticons, name.lower_ascii(), start, depth, alike)

  spec lower = name.lower_ascii()
  spec next = next_depth(depth, lower[start])
  claim is_clear_up_to(emoticons, name, fixed, sequence, start + 1, next)

  prove every typed: Text {
    if is_spelling(typed, name, fixed) and not is_kept_or_becomes(emoticons, typed, sequence) {
      emoticons.converted(typed, start, depth)
        == [typed[start]] + emoticons.converted(typed, start + 1, next)
    }
  } by {
    byte_is_kept_or_listed(emoticons, typed, lower, start, depth, alike)
  }
}

// Whether `name` has `emoticon` at `start`, apart from capitals.
spec fn fits(name: Str, start: Size, emoticon: Str) -> Bool {
  name.slice(start, start + emoticon.size) is some(there) and are_alike(emoticon, there)
}

spec fn differs_only_at(one: [u8], other: [u8], letters: [Size]) -> Bool {
  are_alike(one, other) and every at in 0..one.size { one[at] == other[at] or letters.has(at) }
}

// Whether `typed` isn't misread with any capitals at these positions.
spec fn is_safe_at(emoticons: Emoticons, typed: Str, letters: [Size], sequence: Str) -> Bool {
  every other: Text {
    if differs_only_at(other, typed, letters) { is_kept_or_becomes(emoticons, other, sequence) }
  }
}

spec fn has_other_case(one: [u8], other: [u8], letter: Int) -> Bool {
  are_alike(one, other) and every at in 0..one.size { (one[at] != other[at]) == (at == letter) }
}

proof fn both_cases_are_safe(
  emoticons: Emoticons,
  typed: Str,
  other: Str,
  letters: [Size],
  count: Size,
  sequence: Str,
) {
  require count < letters.size,
    letters[count] < typed.size,
    has_other_case(other, typed, letters[count])
  require is_safe_at(emoticons, typed, letters[..count], sequence)
  require is_safe_at(emoticons, other, letters[..count], sequence)
  claim is_safe_at(emoticons, typed, letters[..count + 1], sequence)
}

pub proof fn name_is_not_misread(
  rows: [Entry],
  names: Names,
  emoticons: Emoticons,
  entry: Entry,
  alias: Text,
  typed: Text,
  name: Text,
) {
  require is_free_of_clashes(rows, names, emoticons), rows.has(entry), entry.aliases.has(alias)
  require typed == alias or (are_alike(typed, alias) and not names.is_exact(alias))
  require name == [':'] + typed.bytes + [':']
  claim is_kept_or_becomes(emoticons, name, entry.sequence)

  fixed = if names.is_exact(alias) { alias.size + 2 } else { 0 }
  prove is_spelling(name, [':'] + alias.bytes + [':'], fixed)
}

pub proof fn toned_name_is_not_misread(
  rows: [Entry],
  names: Names,
  emoticons: Emoticons,
  entry: Entry,
  alias: Text,
  typed: Text,
  tone: tones.Tone,
  suffix: Str,
  name: Text,
) {
  require is_free_of_clashes(rows, names, emoticons), rows.has(entry), entry.aliases.has(alias)
  require typed == alias or (are_alike(typed, alias) and not names.is_exact(alias))
  require entry.tones is not none, are_alike(suffix, tones.suffix(tone))
  require name == [':'] + typed.bytes + [':'] + suffix.bytes
  claim is_kept_or_becomes(emoticons, name, tones.toned(entry.sequence, tone))

  fixed = if names.is_exact(alias) { alias.size + 2 } else { 0 }
  prove is_spelling(name, [':'] + alias.bytes + [':'] + tones.suffix(tone), fixed)
}
