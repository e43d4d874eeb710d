// Names with a suffix, such as ":wave::skin-tone-4:".
import emoji { Entry, Table }
import json
import ./helpers {
  UpTo30Picks, all_texts, assemble, expect_both_ways, expect_refusal,
  expect_restored_with_no_needless_escape, row,
}
import ./sample { people, people_and, toned_astronaut, victory }

test "a toned name is read as the toned form" {
  (name, form) = each(
    (":hello::skin-tone-2:", "👋🏻"),
    (":wave::skin-tone-3:", "👋🏼"),
    (":v::skin-tone-4:", "\u{270c}\u{1f3fd}"),
    (":wave::skin-tone-5:", "👋🏾"),
    (":astronaut::skin-tone-6:", "\u{1f469}\u{1f3ff}\u{200d}\u{1f680}"),
    (":detective::skin-tone-4:", "\u{1f575}\u{1f3fd}\u{200d}\u{2640}\u{fe0f}"),
  )

  expect Table(people()).to_emoji(name) == form
  expect Table.from_json(json.encode(people())).to_emoji(name) == form
}

test "anywhere else a suffix is plain text" {
  text = ":wave::skin-tone-1: :wave::skin-tone-7: :wave: :skin-tone-4: "
    + ":wave:skin-tone-4: :+1::skin-tone-4:"
  expect Table(people()).to_emoji(text)
    == "👋:skin-tone-1: 👋:skin-tone-7: 👋 :skin-tone-4: 👋skin-tone-4: 👍:skin-tone-4:"
}

test "a toned form is written with a suffix, and text that would be read as one is escaped" {
  (text, named) = each(
    (
      "👋🏻👋🏿 👋 👩🏽\u{200d}🚀 👍🏽",
      ":wave::skin-tone-2::wave::skin-tone-6: :wave: :astronaut::skin-tone-4: 👍🏽",
    ),
    ("👋:skin-tone-4:", `:wave::\skin-tone-4:`),
    (`👋:\skin-tone-4:`, `:wave::\\skin-tone-4:`),
    ("👋:skin-tone-4👋", `:wave::\skin-tone-4:wave:`),
    ("👋:skin-tone-4:wave:", `:wave::\skin-tone-4:\wave:`),
    ("👋:skin-tone-4", ":wave::skin-tone-4"),
    ("👋:skin-tone-4🐙", ":wave::skin-tone-4🐙"),
    ("👋🏽:skin-tone-2:", ":wave::skin-tone-4::skin-tone-2:"),
    ("👋🏽wave:", ":wave::skin-tone-4:wave:"),
    ("👍:skin-tone-4:", ":+1::skin-tone-4:"),
    (":wave::skin-tone-4:", `:\wave::skin-tone-4:`),
  )

  expect_both_ways(Table(people()), text, named)
}

test "a toned form that's spelled otherwise passes through" {
  text = each("{victory}🏽", "🕵🏽\u{200d}♀", "👋🏽🏽", "👋\u{fe0f}:skin-tone-4:")
  expect_both_ways(Table(people()), text, text)
}

test "a toned form's own row gives its name, and the toned name is still read" {
  known = Table(each(people_and(row("👋🏽", "wave_tone3", 2, fallback: :name))))
  expect_both_ways(known, "👋🏽👋🏿", ":wave_tone3::wave::skin-tone-6:")
  expect_both_ways(known, "👋🏽:skin-tone-2:", ":wave_tone3::skin-tone-2:")
  expect known.to_emoji(":wave::skin-tone-4:") == "👋🏽"
}

test "a tone by itself can have its suffix as an alias" {
  known = Table(each(people_and(row("🏽", "skin-tone-4"))))
  expect known.to_emoji(":astronaut::skin-tone-4: :skin-tone-4:") == "{toned_astronaut} 🏽"
  expect_both_ways(known, "👋:skin-tone-4: 🏽", `:wave::\skin-tone-4: :skin-tone-4:`)
}

test "nothing else can have a suffix as an alias" {
  sequence = each("🟫", "🏿", "🏽\u{fe0f}", "👋🏽")
  other = row(sequence, each("skin-tone-4", "brown, skin-tone-4"), 12)
  expect_refusal(people_and(other), :reserved_alias("skin-tone-4"))
  expect Table(people() + [row(sequence, "skin-tone-1, skin-tone-7, skin-tone-44")]) succeeds
}

test "in a table with no tones, a suffix is an alias like any other" {
  rows = each(people_and(row("🟫", "skin-tone-4", 12)))
  known = Table(rows.map(entry => Entry { ..entry, tones: none }))
  expect_both_ways(known, "👋🟫 👋:skin-tone-2:", ":wave::skin-tone-4: :wave::skin-tone-2:")
}

const near_misses: [Str] = [
  "👋",
  "👍",
  "🏽",
  "🏿",
  ":",
  `\`,
  "skin-tone-4",
  ":skin-tone-6",
  ":wave",
]

test "every short text of near misses is restored, and needs each backslash" {
  known = Table(people() + [row("🏽", "skin-tone-4")])
  for text in all_texts(near_misses, 5) { expect_restored_with_no_needless_escape(known, text) }
}

test "a longer text of near misses is restored, and needs each backslash" (picks: UpTo30Picks) {
  known = Table(people() + [row("🏽", "skin-tone-4"), row("👋🏿", "wave_tone5")])
  expect_restored_with_no_needless_escape(known, assemble(near_misses, picks))
}
