// What an older device gets for emoji that touch each other.
import emoji { Entry, Fallback, Table, Version }
import ./helpers { UpTo30Picks, assemble, row }
import ./sample { astronaut, keycap_one }
import ./substitute_model { plain_substitute }

fn chat_rows() -> List<Entry> {
  [
    row("👍", "thumbsup", 0.6),
    row("👍🏽", "thumbsup_tone3"),
    row("🥳", "party", 11),
    row("😕", "confused"),
    row("🫤", "unsure", 14, fallback: :emoji("😕")),
    row("👩", "woman", 0.6),
    row(astronaut, "astronaut", 4),
    row("🇺🇳", "united_nations", 4),
    row("🇬🇧", "uk", 0.6),
    row("🫖", "teapot", 13, fallback: :emoji("🇬🇧")),
  ]
}

test "an emoji that follows a name still gets its substitute" {
  (text, device, answer) = each(
    ("🥳👍🏽👍🏽👍🏽", Version(0, 6), ":party:👍👍👍"),
    ("👍🏽🥳👍🏽", Version(0, 6), "👍:party:👍"),
    ("🥳🫤", Version(5), ":party:😕"),
    ("🥳🫤👍🏽", Version(0, 6), ":party::unsure:👍"),
    ("🇺🇳{astronaut}👍🏽", Version(3), ":united_nations:👩👍🏽"),
    ("🇦🫖👍🏽", Version(0, 6), "🇦:teapot:👍"),
    ("🇦🥳🫖", Version(5), "🇦:party:🇬🇧"),
  )

  expect Table(chat_rows()).for_device(text, device) == answer
}

test "a substitute can't merge with a flag that the device won't get" {
  var entries = chat_rows()
  entries.append([row("🇦", "a"), row("🪅", "piñata", 13, fallback: :emoji("🇦"))])
  known = Table(entries)
  expect known.for_device("🪅🇺🇳", Version(4)) == ":piñata:🇺🇳"
  expect known.for_device("🪅🇺🇳", Version(3)) == "🇦:united_nations:"
}

// One for each way that a sequence can begin or end. The last three can merge with a neighbor.
const old_emoji: List<Text> = ["👍", keycap_one, "🇬🇧", "🇦", "🏽", "👩\u{200d}"]

// Version 1 has only `old_emoji`. A newer picture and a newer flag fall back to each of those, and
// the last picture and flag have only their names. The rest are left to be simplified.
fn awkward_rows() -> List<Entry> {
  var entries = List<Entry>()
  for at, sequence in old_emoji { entries.push(row(sequence, "old{at}")) }
  for newer in ["🥳 🫤 🫖 🪅 🦩 🦥 🦦", "🇺🇳 🇪🇺 🇯🇵 🇫🇷 🇩🇪 🇮🇹 🇨🇳"] {
    for at, sequence in newer.words().list() {
      fallback: Fallback = if old_emoji.get(at) is some(simpler) { :emoji(simpler) } else { :name }
      entries.push(row(sequence, "new{entries.size}", 2, fallback: fallback))
    }
  }

  // These become 👍, the keycap, 🏽, 👩 with a joiner, and a name.
  for sequence in ["👍🏽", "{keycap_one}\u{200d}🔥", "🏽\u{200d}🔥", "👩\u{200d}\u{200d}🔥", "🇦🏽"] {
    entries.push(row(sequence, "new{entries.size}", 2))
  }

  entries
}

test "of two substitutes that would merge, the first is kept" {
  // 🪅 falls back to 🇦, and both of the others to 🇬🇧.
  known = Table(awkward_rows())
  expect known.for_device("🪅🫖", Version(1)) == "🇦:new8:"
  expect known.for_device("🪅🇯🇵", Version(1)) == "🇦:new15:"
}

test "a simplified emoji gets its name only where it would merge" {
  known = Table(awkward_rows())
  expect known.for_device("🥳👍🏽👩\u{200d}\u{200d}🔥", Version(1)) == "👍👍👩\u{200d}"
  expect known.for_device("👩\u{200d}\u{200d}🔥👍", Version(1)) == ":new23:👍"
}

fn awkward_parts() -> List<Text> {
  var parts = awkward_rows().map(entry => entry.sequence)
  parts.append(["🐙", "©", " ", ":"])
  parts
}

// Whether a reader would see `sequence` as an emoji of its own, between these two texts.
fn stays_whole(known: Table, before: Str, sequence: Str, after: Str) -> Bool {
  known.scan("{before}{sequence}{after}")
    .any(found => found.start == before.size and found.sequence == sequence)
}

// Reads the rewritten text beside the original. What merges is judged by scanning all that the
// device gets, so this doesn't depend on which neighbors the package looks at.
fn expect_best_safe_rewrite(rows: [Entry], text: Str) {
  known = Table(rows)
  device = Version(1)
  rewritten = known.for_device(text, device)
  var rest: Str = rewritten, done = 0
  for found in known.scan(text) {
    rest = rest.strip_prefix(text[done..found.start]) else panic("plain text was changed")
    done = found.start + found.sequence.size
    before = rewritten[..rewritten.size - rest.size]
    var picture: Text? = found.sequence
    if found.entry is some(entry) and entry.version > device {
      picture = plain_substitute(rows, entry, device)
      if rest.strip_prefix(":{entry.aliases[0]}:") is some(after) {
        expect not (picture is some(simpler) and stays_whole(known, before, simpler, after))
        rest = after
        continue
      }
    }

    sequence = picture else panic("an emoji with no substitute didn't get its name")
    expect rest.starts_with(sequence)
    rest = rest[sequence.size..]
    expect stays_whole(known, before, sequence, rest)
  }

  expect rest == text[done..]
}

test "no name is needless and nothing merges, between any two neighbors" {
  parts = awkward_parts()
  expect_best_safe_rewrite(awkward_rows(), each(parts) + each(parts) + each(parts))
}

// The check scans the whole text for each emoji, so a run is kept short.
test "no name is needless and nothing merges, in a longer run" (picks: UpTo30Picks) {
  parts = awkward_parts()
  expect_best_safe_rewrite(awkward_rows(), assemble(parts.map(part => part[..]), picks))
}
