import emoji { Entry, Table, TableError, Version }
import json

test "every field of an entry is read" {
  known = Table.from_json(
    `[{"sequence": "\ud83d\ude42", "aliases": ["smile"], "version": "1.0", "fallback": "name"},`
      + `{"sequence": "🥲", "aliases": ["tear", "moved"], "version": "13.0",`
      + `"emoticons": [":')"], "fallback": {"emoji": "🙂"}, "tones": "14.0"}]`
  )

  expect known.find("🙂")?.fallback is some(:name)
  expect known.named("moved") == Entry {
    sequence: "🥲",
    aliases: ["tear", "moved"],
    version: Version(13),
    emoticons: [":')"],
    fallback: :emoji("🙂"),
    tones: Version(14),
  }
}

// Reads a table of one emoji that has these fields too.
fn read_wave(fields: Str) -> Table { Table.from_json(`[{"sequence": "👋", ` + fields + "}]") }

test "a version can be a number or a string" {
  known = read_wave(`"aliases": ["wave"], "version": ` + each("0.6", `"0.6"`))
  expect known.named("wave")?.version == Version(0, 6)
}

test "a version's parts are whole numbers, even in a JSON number" {
  (number, version) = each(("15.10", Version(15, 10)), ("0.60", Version(0, 60)))
  expect read_wave(`"aliases": ["wave"], "version": ` + number).named("wave")?.version == version
  expect Version(15, 10) > Version(15, 1)
}

test "a bad version or a misspelled field is refused" {
  expect read_wave(`"aliases": ["wave"], "version": "old"`) fails json.Error {
    path: "[0].version",
    ..,
  }

  expect read_wave(`"aliases": ["wave"], "version": 1, "emoticon": ["o/"]`) fails json.Error { .. }
}

test "a table that's read is checked like any other" {
  expect read_wave(`"aliases": [], "version": 1`) fails TableError.no_alias("👋")
}

test "an empty table loads, even after a byte-order mark, and changes nothing" {
  known = Table.from_json(each("[]", "\u{feff}[]"))
  text = `👋🏽 :wave: :\wave: 8)`
  expect known.to_names(text) == text and known.to_emoji(text) == text
  expect known.convert_emoticons(text) == text and known.for_device(text, Version(0, 6)) == text

  found = known.scan(text)
  expect found.map(each => each.sequence) == ["👋🏽"]
  expect found[0].start == 0 and found[0].entry is none
}

test "a source has to hold just one table" {
  expect Table.from_json(each("", "[][]")) fails json.Error { .. }
}
