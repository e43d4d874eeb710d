// Entries that stand for their five toned forms.
import emoji { Table, Version }
import ./helpers { expect_refusal, row }
import ./sample { detective, keycap_one, people, people_and, toned_astronaut, victory }

test "a toned form gets simpler as the device gets older" {
  (device, shown) = each(
    (Version(14), "🤝🏽 {toned_astronaut} 👋🏽 👍🏽"),
    (Version(13), "🤝 {toned_astronaut} 👋🏽 👍🏽"),
    (Version(3), "🤝 👩🏽 👋🏽 👍🏽"),
    (Version(0, 6), ":handshake: 👩 👋 👍🏽"),
  )

  expect Table(people()).for_device("🤝🏽 {toned_astronaut} 👋🏽 👍🏽", device) == shown
}

test "a toned form is replaced with too many selectors or too few" {
  known = Table(people())
  expect known.for_device("{victory}🏽", Version(0, 6)) == victory
  expect known.for_device("🕵🏽\u{200d}♀", Version(3)) == ":detective:"
}

test "a toned form's own row gives its version and its fallback" {
  known = Table(each(people_and(row("👋🏽", "wave_tone3", 2, fallback: :name))))
  expect known.for_device("👋🏽👋🏿", Version(1)) == ":wave_tone3:👋🏿"
}

test "a toned form's own row can make it older" {
  known = Table(each(people_and(row("🤝🏽", "deal", 3))))
  expect known.for_device("🤝🏽🤝🏿", Version(3)) == "🤝🏽🤝"
}

test "a toned form can be a fallback, in any spelling" {
  fingers = row("🫰", "fingers", 14, fallback: :emoji(each("✌🏽", "{victory}🏽")))
  known = Table(each(people_and(fingers)))
  expect known.for_device("🫰", Version(1)) == "✌🏽"
  expect known.for_device("🫰", Version(0, 6)) == victory
}

test "a scan and a lookup tell a toned form's entry, tone and version" {
  known = Table(people())
  found = known.scan("a 🤝🏽 👋 👍🏽")
  expect found.map(each => each.start) == [2, 11, 16]
  expect found.map(each => each.sequence) == ["🤝🏽", "👋", "👍🏽"]

  origin = try found[0].origin
  expect origin.base == row("🤝", "handshake", 3, tones: 14) and origin.tone == 4
  expect found[0].entry == row("🤝🏽", "handshake", 14)
  expect known.origin_of("🤝🏽") == origin and known.find("🤝🏽") == found[0].entry

  expect found[1].entry == people()[0] and found[1].origin is none
  expect found[2].entry is none and found[2].origin is none
}

test "a toned form is looked up with too many selectors or too few" {
  known = Table(people())
  (spelling, base) = each(("{victory}🏿", victory), ("🕵🏿\u{200d}♀", detective))
  origin = try known.origin_of(spelling)
  expect origin.base.sequence == base and origin.tone == 6
}

test "a toned form with its own row is found as that row, and still tells where it comes from" {
  own = row("👋🏽", "wave_tone3", 2)
  known = Table(each(people_and(own)))
  origin = try known.origin_of("👋🏽")
  expect known.find("👋🏽") == own
  expect origin.base.sequence == "👋" and origin.tone == 4
}

test "an alias is looked up as its entry, and a toned name isn't an alias" {
  known = Table(people())
  expect known.named("wave") == people()[0] and known.named("wave::skin-tone-4") is none
}

test "an entry's tones can't be older than it is" {
  expect_refusal(people_and(row("🫶", "heart_hands", 14, tones: 1)), :tones_too_old("🫶"))
  expect_refusal(people_and(row("👏", "clap", 1.1, tones: 1)), :tones_too_old("👏"))
}

test "a keycap, a flag's letters or an emoji with a tone can't take tones" {
  expect_refusal(people_and(row("🇺🇳", "united_nations", 4, tones: 4)), :cannot_take_tones("🇺🇳"))

  keycaps: List<Text> = [keycap_one, "#\u{20e3}", "*\u{fe0f}", "{keycap_one}\u{200d}🔥"]
  sequence = each(keycaps + ["🇺", "👏🏽", "🏽", "👩\u{200d}🤝\u{200d}👨🏿"])
  expect_refusal(people_and(row(sequence, "other", tones: 1)), :cannot_take_tones(sequence))
}

test "the table is trusted on which other emoji take tones" {
  (base, form) = each(
    ("🚀", "🚀🏽"),
    ("©", "©🏽"),
    ("🏳\u{fe0f}\u{200d}🌈", "🏳🏽\u{200d}🌈"),
    ("👋\u{200d}🇺🇳", "👋🏽\u{200d}🇺🇳"),
    ("👋\u{200d}{keycap_one}", "👋🏽\u{200d}{keycap_one}"),
    ("✌\u{fe0e}", "✌🏽\u{fe0e}"),
    ("{victory}\u{fe0f}", "✌🏽\u{fe0f}"),
    ("🕵\u{200d}♀", "🕵🏽\u{200d}♀"),
  )

  expect Table(each(people_and(row(base, "other", tones: 1)))).find(form)?.sequence == form
}

test "two entries can't give the same toned form, even if it has a row of its own" {
  bare = row("✌", "victory", tones: 1)
  expect_refusal(people_and(bare), :repeated_toned_form("✌🏻"))
  expect Table([row("✌🏻", "light"), bare] + people()) fails :repeated_toned_form("✌🏻")
}

test "an entry with tones is checked as any other" {
  sequence = each("", "a", "👏👏")
  expect_refusal(people_and(row(sequence, "other", tones: 1)), :not_one_sequence(sequence))
  expect_refusal(people_and(row("👏", "", tones: 1)), :no_alias("👏"))
}
