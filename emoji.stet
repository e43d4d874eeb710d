// Converts between emoji and the short names that people type, using a table that you supply.
//
// A joined sequence, a flag, a keycap or an emoji with a skin tone is always one unit. If the table
// doesn't list it whole, it passes through as it is.

pub module

import ./src/catalog { Catalog }
import ./src/entry as entries
import ./src/sequences
import ./src/version as versions

pub type Entry = entries.Entry
pub type TableError = entries.TableError
pub type Version = versions.Version

// A table that has been checked and indexed. Build it once, and use it for every message.
pub type Table { catalog: Catalog }

// An emoji in a text. `start` counts bytes, and `entry` is none if the table doesn't know it.
pub data Found { start: Size, sequence: Str, entry: read Entry? }

// Refuses a table that would make a conversion ambiguous, or has a row that could never be used.
pub fn Table.new(rows: [Entry]) -> Table fails TableError { Table { catalog: Catalog(rows) } }

// Returns the entry for one whole emoji, even if it has more or fewer U+FE0F than the table's.
pub fn Table.find(self, sequence: Str) -> read Entry? {
  from self

  @catalog.find(sequence)
}

// Returns every emoji in `text`, known or not, in order.
pub fn Table.scan(self, text: Str) -> List<Found> {
  var found = List<Found>()
  for span in sequences.find_all(text) {
    sequence = text[span.start..span.end]
    found.push(Found { start: span.start, sequence, entry: @find(sequence) })
  }

  found
}
