// Proves that the mixes which aren't tried can't be misread.
part of clashes

// Whether no mix of `name` that's misread has anything converted before `start`.
spec fn is_clear_up_to(emoticons: Emoticons, name: Name, start: Int, depth: Int) -> Bool {
  require 0 <= start <= name.text.size

  every typed: Text {
    if is_mix_of(typed, name.text, name.exact_size)
        and not is_kept_or_becomes(emoticons, typed, name.sequence) {
      emoticons.converted(typed, 0, 0)
        == typed.bytes[..start] + emoticons.converted(typed, start, depth)
    }
  }
}

// Whether no mix of `name` that has `emoticon` at `start` is misread.
spec fn is_harmless(emoticons: Emoticons, name: Name, start: Int, emoticon: Str) -> Bool {
  require 0 <= start <= name.text.size

  every typed: Text {
    if is_mix_of(typed, name.text, name.exact_size) and typed.bytes[start..].starts_with(emoticon) {
      is_kept_or_becomes(emoticons, typed, name.sequence)
    }
  }
}

proof fn next_byte_is_clear(
  emoticons: Emoticons,
  name: Name,
  start: Size,
  depth: Size,
  alike: [Text],
) {
  require depth <= start < name.text.size, is_clear_up_to(emoticons, name, start, depth)
  require every emoticon in alike { is_harmless(emoticons, name, start, emoticon) }
  require lists_all_alike(emoticons, name.text.lower_ascii(), start, depth, alike)

  spec lower = name.text.lower_ascii()
  spec next = next_depth(depth, lower[start])
  claim is_clear_up_to(emoticons, name, start + 1, next)

  prove every typed: Text {
    if is_mix_of(typed, name.text, name.exact_size)
        and not is_kept_or_becomes(emoticons, typed, name.sequence) {
      emoticons.converted(typed, start, depth)
        == [typed[start]] + emoticons.converted(typed, start + 1, next)
    }
  } by {
    byte_is_kept_or_listed(emoticons, typed, lower, start, depth, alike)
  }
}

// Whether `name` has `emoticon` at `start`, apart from capitals.
spec fn fits(name: Str, start: Size, emoticon: Str) -> Bool {
  name.slice(start, start + emoticon.size) is some(there) and are_alike(emoticon, there)
}

spec fn differs_only_at(one: [u8], other: [u8], letters: [Size]) -> Bool {
  are_alike(one, other) and every at in 0..one.size { one[at] == other[at] or letters.has(at) }
}

// Whether `typed` isn't misread with any capitals at these positions.
spec fn is_safe_at(emoticons: Emoticons, typed: Str, letters: [Size], sequence: Str) -> Bool {
  every other: Text {
    if differs_only_at(other, typed, letters) { is_kept_or_becomes(emoticons, other, sequence) }
  }
}

spec fn has_other_case(one: [u8], other: [u8], letter: Int) -> Bool {
  are_alike(one, other) and every at in 0..one.size { (one[at] != other[at]) == (at == letter) }
}

spec fn have_other_case(changed: [Text], mixes: [Text], letter: Int) -> Bool {
  changed.size == mixes.size
    and every i in 0..mixes.size { has_other_case(changed[i], mixes[i], letter) }
}

// Whether one of `mixes` has the capitals of `wanted` at these positions.
spec fn has_mix_like(mixes: [Text], wanted: [u8], letters: [Size]) -> Bool {
  any mix in mixes {
    every at in letters { mix.get(at) == wanted.get(at) }
  }
}

// Whether `mixes` have every choice of capitals at these positions of `typed`.
spec fn has_every_mix(mixes: [Text], typed: [u8], letters: [Size]) -> Bool {
  every other: Text {
    if are_alike(other, typed) { has_mix_like(mixes, other, letters) }
  }
}

pub proof fn name_is_not_misread(
  rows: [Entry],
  names: Names,
  emoticons: Emoticons,
  entry: Entry,
  alias: Text,
  typed: Text,
  name: Text,
) {
  require is_free_of_clashes(rows, names, emoticons), rows.has(entry), entry.aliases.has(alias)
  require typed == alias or (are_alike(typed, alias) and not names.is_exact(alias))
  require name == [':'] + typed.bytes + [':']
  claim is_kept_or_becomes(emoticons, name, entry.sequence)

  untoned = [':'] + alias.bytes + [':']
  exact_size = if names.is_exact(alias) { untoned.size } else { 0 }
  prove is_mix_of(name, untoned, exact_size)
}

pub proof fn toned_name_is_not_misread(
  rows: [Entry],
  names: Names,
  emoticons: Emoticons,
  entry: Entry,
  alias: Text,
  typed: Text,
  tone: Tone,
  suffix: Str,
  name: Text,
) {
  require is_free_of_clashes(rows, names, emoticons), rows.has(entry), entry.aliases.has(alias)
  require typed == alias or (are_alike(typed, alias) and not names.is_exact(alias))
  require entry.tones is not none, are_alike(suffix, tones.suffix(tone))
  require name == [':'] + typed.bytes + [':'] + suffix.bytes
  claim is_kept_or_becomes(emoticons, name, tones.toned(entry.sequence, tone))

  untoned = [':'] + alias.bytes + [':']
  exact_size = if names.is_exact(alias) { untoned.size } else { 0 }
  prove is_mix_of(name, untoned + tones.suffix(tone), exact_size)
}
