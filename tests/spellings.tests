// A row with no fallback of its own takes the one that's given to another spelling of its emoji.
import emoji { Fallback, Table, Version }
import ./helpers { row, with_fallbacks }
import ./sample { detective, long_head, pitfalls, reactions, short_head }

const heads = "{long_head} {short_head}"

test "a name as the fallback covers the other spelling, whichever row comes first" {
  known = Table(each(reactions(), reactions().reversed()))
  expect known.for_device(heads, Version(15)) == ":no: :nope:"
  expect known.for_device(heads, Version(15, 1)) == heads
  expect known.find(short_head)?.fallback == :automatic
}

test "an emoji as the fallback covers the other spelling, unless that has its own" {
  rows = with_fallbacks(reactions(), [(long_head, :emoji("👎"))])
  expect Table(rows).for_device(heads, Version(15)) == "👎 👎"

  with_own = with_fallbacks(rows, [(short_head, :name)])
  expect Table(with_own).for_device(heads, Version(15)) == "👎 :nope:"
}

test "a spelling that the device has comes before that spelling's fallback" {
  var rows = reactions()
  for edit entry in rows {
    if entry.sequence == long_head { entry.version = Version(15) }
  }

  expect Table(rows).for_device(heads, Version(15)) == "{long_head} {long_head}"
}

test "a fallback that only spells the same emoji doesn't count" {
  rows = with_fallbacks(reactions(), [(long_head, :emoji(short_head))])
  expect Table(rows).for_device(heads, Version(15)) == "🙂 🙂"
}

test "of the other spellings' fallbacks, the first that counts is taken" {
  third = row("{long_head}\u{fe0f}", "nah", 16, fallback: :emoji("👎"))
  expect Table(reactions() + [third]).for_device(short_head, Version(15)) == ":nope:"
  expect Table([third] + reactions()).for_device(short_head, Version(15)) == "👎"

  same_emoji = each(short_head, "🙂\u{fe0f}\u{200d}↔")
  respelled = with_fallbacks(reactions(), [(long_head, :emoji(same_emoji))])
  expect Table(respelled + [third]).for_device(short_head, Version(15)) == "👎"
}

test "a row that's reached from another emoji takes its other spelling's fallback" {
  shaking = row("🫨", "shaking", 15, fallback: :emoji(short_head))
  expect Table(reactions() + [shaking]).for_device("🫨", Version(14)) == ":shaking:"
  rows = with_fallbacks(reactions(), [(long_head, :emoji("👎"))])
  expect Table(rows + [shaking]).for_device("🫨", Version(14)) == "👎"

  // This leads in a circle.
  circular = with_fallbacks(reactions(), [(long_head, :emoji("🫨"))])
  expect Table(circular + [shaking]).for_device("🫨 {heads}", Version(14))
    == ":shaking: :no: :nope:"
}

test "a toned form takes the fallback of a row that spells it another way" {
  (fallback, sent) = each((Fallback.name, ":detective:"), (Fallback.emoji("👎"), "👎"))
  known = Table(
    reactions()
      + [row(detective, "detective", tones: 4), row("🕵🏽\u{200d}♀", "sleuth", 4, fallback: fallback)]
  )

  expect known.for_device("🕵🏽\u{200d}♀\u{fe0f}", Version(3)) == sent
}

test "among a simpler emoji's spellings, an earlier fallback comes before one that the device has" {
  up = row("☝\u{fe0f}", "up", 2, fallback: :name)
  up_sign = row("☝", "up_sign", 0.6)
  up_medium = row("☝🏽", "up_medium", 3)

  known = Table(pitfalls() + [up, up_sign, up_medium])
  expect known.for_device("☝🏽", Version(2)) == "☝\u{fe0f}"
  expect known.for_device("☝🏽", Version(1)) == ":up_medium:"

  swapped = Table(pitfalls() + [up_sign, up, up_medium])
  expect swapped.for_device("☝🏽", Version(1)) == "☝"
}
