// Chooses the emoji that stands in for one that's too new for a device. A row's own fallback comes
// first, and a row with none goes through the three steps under "Older devices" in README.md.
//
// The search and its steps are inline because they run for every emoji that's too new.
import ./catalog { Catalog, spells }
import ./entry { Entry }
import ./sequences
import ./version { Version }

pub fn can_show(device: Version, entry: Entry) -> Bool { entry.version <= device }

// Follows the fallbacks from `entry` to an emoji that the device can show, if they lead to one.
pub inline fn substitute(catalog: Catalog, entry: Entry, device: Version) -> read Entry? {
  claim if result is some(simpler) { simpler.version <= device }
  claim if result is some(simpler) and catalog.lists(entry) { catalog.lists(simpler) }

  // A table's own fallback is obeyed.
  claim if entry.version > device and entry.fallback is :name { result is none }
  claim if entry.version > device
      and entry.fallback is :emoji(sequence)
      and catalog.find(sequence) is some(chosen)
      and chosen.version <= device {
    result == chosen
  }

  // With no fallback, it's a spelling that the device has, or else a spelling's fallback is obeyed.
  claim if next_spelling(catalog, entry, device) is some(other) {
    if other.version <= device {
      result == other
    } else if other.fallback is :emoji(sequence) {
      if catalog.find(sequence) is some(chosen) and chosen.version <= device { result == chosen }
    } else {
      result is none
    }
  }

  // A table's fallbacks may lead in a circle.
  var current: read Entry = entry, tried = Set<Text>()
  while not can_show(device, current) {
    invariant entry.fallback is not :name or current == entry

    // The search is before that spelling, at it, or past it.
    invariant if next_spelling(catalog, entry, device) is some(other) {
      (current == entry and tried.is_empty())
        or (current == other and (other.version <= device or not tried.has(other.sequence)))
        or (other.version > device
          and other.fallback is :emoji(sequence)
          and if catalog.find(sequence) is some(chosen) and chosen.version <= device {
            current == chosen
          })
    }

    if not tried.add(current.sequence) { return none }
    current = try match current.fallback {
      :automatic => automatic_fallback(catalog, current.sequence, device)
      :emoji(sequence) => catalog.find(sequence)
      :name => none
    }
  }

  current
}

// The other spelling that an entry turns to, if it's too new and has no fallback of its own.
spec fn next_spelling(catalog: Catalog, entry: Entry, device: Version) -> Entry? {
  if catalog.lists(entry) and entry.version > device and entry.fallback is :automatic {
    other_spelling(catalog, entry.sequence, device)
  } else {
    none
  }
}

// Returns the next entry to try in place of one that has no fallback of its own. If that's too new
// as well, it has a fallback to follow.
inline fn automatic_fallback(catalog: Catalog, sequence: Str, device: Version) -> read Entry? {
  from catalog
  claim if result is some(entry) { catalog.lists(entry) }

  other_spelling(catalog, sequence, device) else simpler_emoji(catalog, sequence, device)
}

// Steps 1 and 2. Returns the first spelling that the device can show, or else the first that shares
// its fallback. Unlike in `simpler_emoji`, one that it can show wins wherever its row stands.
inline fn other_spelling(catalog: Catalog, sequence: Str, device: Version) -> read Entry? {
  from catalog
  claim if result is some(entry) {
    catalog.lists(entry)
      and spells(entry, sequence)
      and (entry.version <= device or shares_its_fallback(entry))
  }

  // Neither kind is overlooked, and one that the device can show wins.
  claim every _, other in catalog.entries {
    if spells(other, sequence) {
      (if other.version <= device { result is some(entry) and entry.version <= device })
        and if shares_its_fallback(other) { result is not none }
    }
  }

  // This is asked of most emoji that are too new, so it looks for both kinds in one pass.
  listed = catalog.spellings_of(sequence)
  var sharing: read Entry? = none
  for at, spelling in listed {
    invariant every earlier in listed[..at] {
      catalog.entries.get(earlier) is some(other)
        and other.version > device
        and if shares_its_fallback(other) { sharing is not none }
    }

    entry = catalog.entries[spelling]
    if can_show(device, entry) { return entry }
    if sharing is none and shares_its_fallback(entry) { sharing = entry }
  }

  sharing
}

// Whether the entry's fallback also goes for its emoji's other spellings. One that's just such a
// spelling doesn't say what to send in the emoji's place.
fn shares_its_fallback(entry: Entry) -> Bool {
  match entry.fallback {
    :automatic => false
    :emoji(sequence) => sequences.key(sequence) != sequences.key(entry.sequence)
    :name => true
  }
}

// Step 3. Returns the closest simpler form that the device can show, or that has its own fallback.
//
// Unlike in `other_spelling`, the first such row among a form's spellings decides. So an earlier
// row's fallback, of any kind, wins over a later row that the device can show.
inline fn simpler_emoji(catalog: Catalog, sequence: Str, device: Version) -> read Entry? {
  from catalog
  claim if result is some(entry) { catalog.lists(entry) }

  for form in sequences.simpler_forms(sequence) {
    for spelling in catalog.spellings_of(form) {
      entry = catalog.entries[spelling]
      if can_show(device, entry) or entry.fallback is not :automatic { return entry }
    }
  }

  none
}
