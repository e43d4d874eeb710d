import emoji { Table, Version }
import ./helpers { assemble, row, with_fallbacks }
import ./sample {
  astronaut, emojis, family, heart, heart_on_fire, rainbow_flag, rows, scotland, toned_astronaut,
}

fn shown(text: Str, version: Size) -> Text { emojis().for_device(text, Version(version)) }

test "an emoji gets simpler as the device gets older" {
  expect shown(toned_astronaut, 5) == toned_astronaut
  expect shown(toned_astronaut, 4) == astronaut
  expect shown(toned_astronaut, 3) == "👩🏽"
  expect shown(toned_astronaut, 1) == "👩"
  expect shown(toned_astronaut, 0) == ":astronaut_tone3:"
}

test "the text around an emoji is kept, and isn't escaped" {
  expect shown(":wave: © 👋🏽{family}, {heart_on_fire}🪅!", 1) == ":wave: © 👋👨, {heart}:piñata:!"
  expect shown("© ©\u{fe0f} 1", 0) == "© :copyright: 1"
}

test "a minor version counts" {
  known = Table([row(heart_on_fire, "burning", 13.1)])
  expect known.for_device(heart_on_fire, Version(13)) == ":burning:"
  expect known.for_device(heart_on_fire, Version(13, 1)) == heart_on_fire
}

test "a flag becomes its name, and never a blank flag" {
  expect shown("{rainbow_flag}{scotland}🇺🇳🇺🇸", 1) == ":rainbow_flag::scotland::united_nations:🇺🇸"
}

test "any spelling is replaced, and by the table's spelling" {
  expect shown("❤\u{200d}🔥", 1) == heart
  known = Table([row("✌\u{fe0f}", "victory"), row("✌🏽", "victory_tone3", 2)])
  expect known.for_device("✌🏽", Version(1)) == "✌\u{fe0f}"
}

test "a simpler emoji is used if the device has any of its spellings" {
  known = Table([row("☝\u{fe0f}", "up", 2), row("☝", "up_sign"), row("☝🏽", "up_tone3", 3)])
  expect known.for_device("☝🏽", Version(2)) == "☝\u{fe0f}"
  expect known.for_device("☝🏽", Version(1)) == "☝"
}

test "an emoji or its fallback is sent in another spelling, if the device has only that" {
  known = Table([
    row("♾", "infinity_sign"),
    row("♾\u{fe0f}", "infinity", 11),
    row("🪢", "knot", 13, fallback: :emoji("♾\u{fe0f}")),
  ])

  expect known.for_device("♾\u{fe0f} 🪢", Version(1)) == "♾ ♾"
}

test "a second selector doesn't get an emoji past a device that's too old for it" {
  known = Table([row("♾", "infinity_sign"), row("♾\u{fe0f}", "infinity", 11)])
  expect known.for_device("♾\u{fe0f}\u{fe0f}", Version(1)) == "♾"
}

test "an unknown sequence is kept, even if a part of it is too new" {
  text = each("👋🏿", "🪅\u{200d}🚀", "{toned_astronaut}\u{200d}🔥", "🇦🇺🇳🇿")
  expect shown(text, each(0, 1)) == text
}

test "a bare sign, or an emoji that a mark makes unknown, is kept though it's too new" {
  known = Table([row("🕵\u{fe0f}", "detective", 2), row("👋", "wave", 2)])
  text = each("🕵", "👋\u{fe0e}", "👋\u{200d}", "👋🏿")
  expect known.for_device(text, Version(1)) == text
}

test "a table's own fallback comes first, and applies to the toned emoji too" {
  as_rocket = Table(with_fallbacks(rows(), [(astronaut, :emoji("🚀"))]))
  expect as_rocket.for_device(each(astronaut, toned_astronaut), Version(3)) == "🚀"

  as_name = Table(with_fallbacks(rows(), [(astronaut, :name)]))
  expect as_name.for_device(toned_astronaut, Version(3)) == ":astronaut_tone3:"
}

test "a fallback that's too new falls back in turn" {
  known = Table(with_fallbacks(rows(), [("🪅", :emoji("👋🏽"))]))
  expect known.for_device("🪅", Version(2)) == "👋🏽"
  expect known.for_device("🪅", Version(1)) == "👋"
  expect known.for_device("🪅", Version(0)) == ":piñata:"
}

test "fallbacks that lead in a circle end in the name" {
  known = Table(with_fallbacks(rows(), [("🪅", :emoji("🪅")), ("👩", :emoji(astronaut))]))
  expect known.for_device("🪅{astronaut}", Version(0)) == ":piñata::astronaut:"
}

test "a fallback has to be in the table" {
  expect Table(with_fallbacks(rows(), [("🪅", :emoji("🎉"))])) fails :unknown_fallback("🎉")
}

test "a substitute doesn't merge with the emoji before it" {
  known = Table(with_fallbacks(rows(), [("🪅", :emoji("🇺🇸"))]))
  expect known.for_device("🇦🪅 🇦 🪅🪅", Version(1)) == "🇦:piñata: 🇦 🇺🇸🇺🇸"
}

test "a substitute doesn't cut the flag after it" {
  known = Table([row("🇦", "a"), row("🪅", "piñata", 13, fallback: :emoji("🇦"))])
  expect known.for_device("🪅🇺🇸 🪅🪅", Version(1)) == ":piñata:🇺🇸 🇦:piñata:"
}

test "a device gets nothing that's too new, and loses nothing else" (picks: List<u8>, age: u8) {
  known = emojis()
  device = Version(age % 6)
  text = assemble(
    ["👩", "🏽", "\u{200d}🚀", "🪅", "🇺", "🇳", family, heart_on_fire, "\u{fe0f}", " "],
    picks,
  )
  before = known.scan(text)
  rewritten = known.for_device(text, device)
  after = known.scan(rewritten)
  expect not after.any(found => found.entry is some(entry) and entry.version > device)

  // Each emoji is still one emoji, or else one name.
  expect after.size + rewritten.count(":") / 2 == before.size

  var rest: Str = rewritten
  for found in before {
    if found.entry is some(entry) and entry.version > device { continue }
    rest = rest.cut_text(found.sequence).1 else panic("an emoji was lost or moved")
  }
}
