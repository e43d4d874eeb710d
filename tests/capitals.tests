// Names that are typed in other capitals than the table's.
import emoji { Entry, Table, Version }
import ./helpers { UpTo30Picks, assemble, expect_restored_with_no_needless_escape, row }

fn rows() -> List<Entry> {
  [
    row("👋", "wave, hello", 0.6, tones: 1),
    row("👌", "OK_hand", 0.6, tones: 1),
    row("👍", "+1, thumbsup", 0.6),
    row("😃", "smiley", 0.6, emoticons: [":D"]),
    row("🇨🇼", "curaçao", 2),
    row("🦖", "T-Rex", 5),
  ]
}

fn two_oks() -> List<Entry> { rows() + [row("🆗", "OK", 0.6), row("🙆", "ok, fine", 0.6)] }

test "a name is read in any capitals" {
  expect Table(rows()).to_emoji(":Wave: :WAVE: :hElLo: :ThumbsUp: :ok_hand: :t-rex:")
    == "👋 👋 👋 👍 👌 🦖"
}

test "a suffix is read in any capitals, and keeps them where it's plain text" {
  text = ":Wave::skin-tone-4: :ok_hand::SKIN-TONE-6: :THUMBSUP::Skin-Tone-4:"
  expect Table(rows()).to_emoji(text) == "👋🏽 👌🏿 👍:Skin-Tone-4:"
}

test "any character but A to Z has to match exactly, and other text keeps its capitals" {
  known = Table(rows())
  expect known.to_emoji("Hi :Waves: NOTE:Wave: :CURAçAO: :CURAÇAO:")
    == "Hi :Waves: NOTE👋 🇨🇼 :CURAÇAO:"

  // Unicode's lowercase of the Kelvin sign is k, and the others differ as a letter's two cases do.
  text = each(":O\u{212a}_hand:", ":OK\u{7f}hand:", ":T\rRex:")
  expect known.to_emoji(text) == text
}

test "an entry is looked up in any capitals, and keeps its aliases" {
  known = Table(rows())
  expect known.named("HELLO") == rows()[0]
  expect known.named("ok_hand") == rows()[1] and known.named("ok_hand")?.aliases == ["OK_hand"]
  expect known.named("Waves") is none
}

test "a name is written as the table spells it" {
  known = Table(rows())
  expect known.to_names("Hi 👋 👌🏽 🦖") == "Hi :wave: :OK_hand::skin-tone-4: :T-Rex:"
  expect known.for_device("🦖", Version(1)) == ":T-Rex:"
}

test "an emoticon has to match exactly" {
  expect Table(rows()).convert_emoticons(":D :d") == "😃 :d"
}

test "aliases whose capitals tell two emoji apart are read only as they're spelled" {
  known = Table(each(two_oks(), two_oks().reversed()))
  expect known.to_emoji(":OK: :ok: :Ok: :Fine:") == "🆗 🙆 :Ok: 🙆"
  expect known.named("OK")?.sequence == "🆗" and known.named("Ok") is none
}

test "a suffix is read in any capitals after such an alias too" {
  known = Table(rows() + [row("🌊", "Wave", 0.6)])
  expect known.to_emoji(":wave::SKIN-TONE-4: :Wave::SKIN-TONE-4: :WAVE::SKIN-TONE-4:")
    == "👋🏽 🌊:SKIN-TONE-4: :WAVE::SKIN-TONE-4:"
}

test "one emoji's aliases can differ only in capitals" {
  expect Table(rows() + [row("🆗", "OK, ok", 0.6)]).to_emoji(":OK: :ok: :Ok:") == "🆗 🆗 🆗"
}

test "text is escaped in just the capitals that would be read, and keeps them" {
  (text, named) = each(
    (":Wave: is 👋", `:\Wave: is :wave:`),
    (`:\WAVE: :t-rex👋`, `:\\WAVE: :\t-rex:wave:`),
    (`:OK: :ok: :Ok: :\Ok:`, `:\OK: :\ok: :Ok: :\Ok:`),
    ("👋:SKIN-TONE-4: 👍:SKIN-TONE-4:", `:wave::\SKIN-TONE-4: :+1::SKIN-TONE-4:`),
    (`👋:\Skin-Tone-4👋`, `:wave::\\Skin-Tone-4:wave:`),
    (":CURAçAO: :CURAÇAO:", `:\CURAçAO: :CURAÇAO:`),
  )

  known = Table(two_oks())
  expect known.to_names(text) == named and known.to_emoji(named) == text
}

test "every way to share four spellings among three emoji is read by the rule" {
  spellings = ["ok", "oK", "Ok", "OK"]
  var entries = [row("🆗", "first"), row("🆗\u{fe0f}", "second"), row("🙆", "third")]
  for spelling in spellings {
    if edit entries.get(each(0..4)) is some(entry) { entry.aliases.push(spelling) }
  }

  known = Table(entries)
  owners = entries.filter(entry => entry.aliases.size > 1)
  for typed in spellings {
    meant = owners.first_where(entry => owners.size == 1 or entry.aliases.has(typed))
    expect known.named(typed) == meant
    expect known.to_emoji(":{typed}:") == (meant?.sequence else ":{typed}:")
  }
}

// Otherwise "👋🟫" would come back from its names as 👋🏽.
test "in a table with tones, a suffix in any capitals can only be an alias of its tone" {
  alias = each("Skin-Tone-4", "SKIN-TONE-4")
  brown = row("🟫", alias)
  expect Table(rows() + [brown]) fails :reserved_alias(found) and found == alias
  expect Table(rows() + [row("🏽", "skin-tone-4"), brown]) fails :reserved_alias(_)

  text = ":wave::{alias}: :skin-tone-4:"
  expect Table(rows() + [row("🏽", alias)]).to_emoji(text) == "👋🏽 🏽"
  expect Table([row("👋", "wave"), brown]).to_emoji(text) == "👋🟫 🟫"
}

test "a text of near misses in capitals is restored, and needs each backslash" (
  picks: UpTo30Picks,
) {
  known = Table(two_oks() + [row("🏽", "Skin-Tone-4")])
  text = assemble(
    ["👌", "🆗", "🏽", ":", `\`, "WAVE", ":OK", ":Ok", ":SKIN-tone-4", "sKIN-TONE-6"],
    picks,
  )
  expect_restored_with_no_needless_escape(known, text)
}
