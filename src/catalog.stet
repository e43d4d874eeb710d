// Finds a table's entries by their sequences.
import ./entry { Entry, TableError, are_distinct, has_plain_name }
import ./sequences

pub type Catalog {
  pub readonly entries: Map<Text, Entry>,

  // The table's own spellings for each `sequences.key`, in its order.
  spellings: Map<Text, List<Text>>,
}
  claim every sequence, entry in @entries {
    entry.sequence == sequence and sequences.is_whole(sequence)
  }

  claim is_indexed(@entries, @spellings)

// Whether each sequence is listed under its key, and nothing else is.
spec fn is_indexed(entries: Map<Text, Entry>, spellings: Map<Text, List<Text>>) -> Bool {
  (every sequence, _ in entries {
    spellings.get(sequences.key(sequence)) is some(listed) and listed.has(sequence)
  })
    and every key, listed in spellings {
      every sequence in listed { entries.has(sequence) and sequences.key(sequence) == key }
    }
}

// Whether the two differ in nothing but U+FE0F.
pub spec fn spells(entry: Entry, sequence: Str) -> Bool {
  sequences.key(entry.sequence) == sequences.key(sequence)
}

pub spec fn Catalog.lists(self, entry: Entry) -> Bool { @entries.get(entry.sequence) == entry }

pub spec fn Catalog.has_plain_names(self) -> Bool {
  every _, entry in @entries { has_plain_name(entry) }
}

// The `implied` rows go at the end, apart from those whose sequences are listed already.
pub fn Catalog.new(rows: [Entry], implied: [Entry]) -> Catalog {
  claim if succeeds {
    are_distinct(rows) and every entry in rows { sequences.is_whole(entry.sequence) }
  }

  // It has every row, and nothing else.
  claim if succeeds {
    every entry in rows { result.lists(entry) }
  }

  claim if succeeds {
    every entry in implied { result.entries.has(entry.sequence) }
  }

  claim if succeeds {
    every _, entry in result.entries { rows.has(entry) or implied.has(entry) }
  }

  claim never fails TableError.clash(_, _)

  var catalog = Catalog { entries: Map(), spellings: Map() }
  for at, entry in rows {
    invariant every earlier in rows[..at] {
      catalog.lists(earlier) and sequences.is_whole(earlier.sequence)
    }

    catalog.add(entry)
  }

  for entry in implied {
    if not catalog.entries.has(entry.sequence) { catalog.add(entry) }
  }

  for entry in rows {
    if entry.fallback is :emoji(sequence) and catalog.find(sequence) is none {
      fail TableError.unknown_fallback(sequence)
    }
  }

  catalog
}

fn Catalog.add(edit self, entry: Entry) {
  if not sequences.is_one(entry.sequence) { fail TableError.not_one_sequence(entry.sequence) }
  if @entries.has(entry.sequence) { fail TableError.repeated_sequence(entry.sequence) }
  @entries[entry.sequence] = entry
  @spellings.get_or_insert(sequences.key(entry.sequence), []).push(entry.sequence)
}

// Returns the entry with this very spelling, or else the newest that spells the same emoji.
pub fn Catalog.find(self, sequence: Str) -> read Entry? {
  from self
  claim if @entries.has(sequence) { result == @entries.get(sequence) }
  claim if result is some(entry) { @lists(entry) and spells(entry, sequence) }

  // Spelling an emoji in a way that isn't listed neither hides it nor makes it seem older.
  claim if not @entries.has(sequence) and not sequences.is_text_sign(sequence) {
    every _, other in @entries {
      if spells(other, sequence) { result is some(entry) and entry.version >= other.version }
    }
  }

  if @entries.get(sequence) is some(entry) { return entry }
  if sequences.is_text_sign(sequence) { return none }

  listed = try @spellings.get(sequences.key(sequence))
  newest = try listed.max_by(spelling => @entries[spelling].version)
  @entries[newest]
}

// Returns the table's own spellings of this emoji, in its order. Unlike `find`, this takes a text
// sign for its emoji. It's inline because it's asked of most emoji that are too new.
pub inline fn Catalog.spellings_of(self, sequence: Str) -> [Text] {
  from self
  claim every spelling in result {
    @entries.get(spelling) is some(entry) and spells(entry, sequence)
  }

  claim every spelling, entry in @entries {
    if spells(entry, sequence) { result.has(spelling) }
  }

  listed = @spellings.get(sequences.key(sequence)) else return []
  listed
}
