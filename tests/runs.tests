// What an older device gets for emoji that touch each other.
import emoji { Entry, Table, Version }
import ./sample { astronaut, row }

fn chat_rows() -> List<Entry> {
  [
    Entry { ..row("👍", "thumbsup"), version: Version(0, 6) },
    row("👍🏽", "thumbsup_tone3"),
    row("🥳", "party", 11),
    row("😕", "confused"),
    Entry { ..row("🫤", "unsure", 14), fallback: :emoji("😕") },
    Entry { ..row("👩", "woman"), version: Version(0, 6) },
    row(astronaut, "astronaut", 4),
    row("🇺🇳", "united_nations", 4),
    Entry { ..row("🇬🇧", "uk"), version: Version(0, 6) },
    Entry { ..row("🫖", "teapot", 13), fallback: :emoji("🇬🇧") },
  ]
}

test "an emoji that follows a name still gets its substitute" {
  (text, device, answer) = each(
    ("🥳👍🏽👍🏽👍🏽", Version(0, 6), ":party:👍👍👍"),
    ("👍🏽🥳👍🏽", Version(0, 6), "👍:party:👍"),
    ("🥳🫤", Version(5), ":party:😕"),
    ("🥳🫤👍🏽", Version(0, 6), ":party::unsure:👍"),
    ("🇺🇳{astronaut}👍🏽", Version(3), ":united_nations:👩👍🏽"),
    ("🇦🫖👍🏽", Version(0, 6), "🇦:teapot:👍"),
    ("🇦🥳🫖", Version(5), "🇦:party:🇬🇧"),
  )

  expect Table(chat_rows()).for_device(text, device) == answer
}

test "a substitute can't merge with a flag that the device won't get" {
  var entries = chat_rows()
  entries.append([row("🇦", "a"), Entry { ..row("🪅", "piñata", 13), fallback: :emoji("🇦") }])
  known = Table(entries)
  expect known.for_device("🪅🇺🇳", Version(4)) == ":piñata:🇺🇳"
  expect known.for_device("🪅🇺🇳", Version(3)) == "🇦:united_nations:"
}
