// Tables in which one conversion would misread a name or an emoticon of the other's.
import emoji { Entry, Table, TableError, Version }
import json
import ./helpers { OneToFourPicks, all_texts, assemble, row }
import ./sample { people }

const parking = "🅿\u{fe0f}"

fn expect_clash(rows: [Entry], alias: Text, emoticon: Text) {
  for ordered in [copy rows, rows.reversed()] {
    expect Table(ordered) fails :clash(alias, emoticon)
    expect Table.from_json(json.encode(ordered)) fails TableError.clash(alias, emoticon)
  }
}

fn expect_in_both_orders(rows: [Entry], text: Str, converted: Str) {
  known = Table(rows)
  expect known.to_emoji(known.convert_emoticons(text)) == converted
  expect known.convert_emoticons(known.to_emoji(text)) == converted
}

fn cross_and_no_mouth() -> List<Entry> {
  [row("❌", "cross, x"), row("😶", "no_mouth", emoticons: [":x:"])]
}

test "an emoticon can't be another emoji's name" { expect_clash(cross_and_no_mouth(), "x", ":x:") }

test "an emoticon can't begin a name, even its own emoji's" {
  expect_clash([row(parking, "P button"), row("😛", "tongue", emoticons: [":P"])], "P button", ":P")
  expect_clash([row(parking, "P button", emoticons: [":P"])], "P button", ":P")
}

test "an emoticon can't end a name" {
  expect_clash(
    [row("💊", "vitamin D"), row("😧", "anguished", emoticons: ["D:"])],
    "vitamin D",
    "D:",
  )
}

test "an emoticon can't hold a name" {
  expect_clash([row("⭕", "o"), row("😠", "angry", emoticons: [">:o:<"])], "o", ">:o:<")
}

test "an emoticon can't be an escaped name, which would lose its backslash" {
  expect_clash([row("❌", "x", emoticons: [`:\x:`])], "x", `:\x:`)
}

test "an emoticon can't be or hold a name in other capitals" {
  typed = each(":X:", ">:X:<", `:\X:`)
  expect_clash([row("❌", "cross, x"), row("😶", "no_mouth", emoticons: [typed])], "x", typed)
}

test "an emoticon can be its own emoji's name in other capitals, or a spelling that isn't read" {
  expect_in_both_orders([row("❌", "x", emoticons: [":X:"])], ":x: :X:", "❌ ❌")
  rows = [row("🆗", "OK"), row("🙆", "ok"), row("👌", "hand", emoticons: [":Ok:"])]
  expect_in_both_orders(rows, ":OK: :ok: :Ok:", "🆗 🙆 👌")
}

test "a name clashes in any capitals that it's read in" {
  (alias, typed) = each(
    ("vitamin d", "D:"),
    ("P button", ":p"),
    ("big xd face", "XD"),
    ("big XD face", "xD"),
    ("(plan a) b) c", "B)"),
  )

  expect_clash(
    [row("💊", "pill, {alias}"), row("😧", "anguished", emoticons: [typed])],
    alias,
    typed,
  )
}

test "a name doesn't clash in other capitals where the emoticon wouldn't stand alone" {
  alias = each("p_button", "a very long name for my (plan b) of old", "vitamin ad")
  expect Table([row("💊", alias), row("😧", "anguished", emoticons: [":P", "B)", "D:"])]) succeeds
}

test "an alias that's read only as it's spelled clashes only so" {
  rows = [row("💊", "vitamin d"), row("🌞", "Vitamin d")]
  expect_in_both_orders(
    rows + [row("😧", "anguished", emoticons: ["D:"])],
    ":Vitamin d: :vitamin D:",
    "🌞 :vitamin 😧",
  )
  expect_clash(rows + [row("😧", "anguished", emoticons: [":Vitamin"])], "Vitamin d", ":Vitamin")
}

test "a name that holds an emoticon needs each such spelling as its own emoticon" {
  whole: List<Text> = [":P ab:", ":P aB:", ":P Ab:", ":P AB:"]
  expect Table([row(parking, "p ab", emoticons: whole + [":P"])]) succeeds

  missing = each(whole)
  expect_clash(
    [row(parking, "p ab", emoticons: whole.filter(typed => typed != missing) + [":P"])],
    "p ab",
    ":P",
  )
}

test "two spellings of an emoji clash as any two entries do" {
  expect_clash(
    [row("♾", "sign"), row("♾\u{fe0f}", "infinity", emoticons: [":sign:"])],
    "sign",
    ":sign:",
  )
}

test "the emoticon that's blamed is one that would be converted" {
  faces = row("😎", "cool", emoticons: ["8)", "xD"])
  expect_clash([row("🎱", "ball (no 8) xD !"), faces], "ball (no 8) xD !", "xD")
  expect Table([row("🎱", "ball (no 8) !"), faces]) succeeds
}

test "an emoticon can be names that together spell its own emoji" {
  rows = [row("👋", "wave"), row("🏽", "tone3"), row("👋🏽", "hi", emoticons: [":wave::tone3:"])]
  expect_in_both_orders(rows, ":wave::tone3:", "👋🏽")
}

test "an emoticon can be its own emoji's name" {
  expect_in_both_orders([row("❌", "x", emoticons: [":x:"])], ":x: (:x:)", "❌ (❌)")
}

test "an emoticon can begin a name that it doesn't stand alone in" {
  rows = [
    row("❌", "x"),
    row(parking, "P_button"),
    row("👍", "thumbs up"),
    row("😶", "no_mouth", emoticons: [":x"]),
    row("😛", "tongue", emoticons: [":P"]),
  ]

  expect_in_both_orders(rows, ":x :x: :P :P_button: :thumbs up:", "😶 ❌ 😛 {parking} 👍")
}

test "a name and an emoticon that only overlap in a longer text don't clash" {
  known = Table([row("💊", "vitamin D"), row("😧", "anguished", emoticons: ["D:)"])])
  expect known.to_emoji(":vitamin D:)") == "💊)"
  expect known.convert_emoticons(":vitamin D:)") == ":vitamin 😧"
}

test "an emoticon can't be a toned name, or an escaped one" {
  typed = each(":wave::skin-tone-4:", `:wave::\skin-tone-4:`)
  expect_clash(people() + [row("🙂", "smile", emoticons: [typed])], "wave", typed)
  expect_clash([row("👋", "wave", tones: 1, emoticons: [typed])], "wave", typed)
}

test "an emoticon can't end a toned name" {
  typed = "done::skin-tone-{each(2..7)}:"
  clap = row("👏", "well done", 0.6, tones: 1, emoticons: [typed])
  expect_clash(people() + [clap], "well done", typed)
  expect_clash([Entry { ..clap, aliases: ["clap", "well done"] }], "well done", typed)
  expect Table(people() + [Entry { ..clap, tones: none }]) succeeds
}

test "a toned name can clash where the name without a suffix doesn't" {
  clap = row("👏", "P 100", emoticons: [":P", ":P 100:"])
  expect Table([clap]) succeeds
  expect_clash([Entry { ..clap, tones: Version(1) }], "P 100", ":P")
}

test "a name that's its own emoticon can still clash in other capitals" {
  // ":P DONE:" would become "👏 DONE:".
  clap = row("👏", "P done", emoticons: [":P", ":P done:"])
  expect_clash([clap], "P done", ":P")
  expect_clash([Entry { ..clap, tones: Version(1) }], "P done", ":P")
}

test "a suffix clashes in any capitals, even after an alias that's read only as it's spelled" {
  clap = row("👏", "well done", tones: 1)
  steak = row("🥩", "WELL DONE")
  (typed, unread) = ("done::SKIN-tone-4:", "Done::SKIN-tone-4:")
  expect_clash([clap, row("🙂", "smile", emoticons: [unread])], "well done", unread)
  expect_clash([clap, steak, row("🙂", "smile", emoticons: [typed])], "well done", typed)
  expect Table([clap, steak, row("🙂", "smile", emoticons: [unread])]) succeeds
}

test "a toned name can be an emoticon of that form's own row" {
  rows = people() + [row("✌🏽", "v_tone3", emoticons: [":v::skin-tone-4:"])]
  expect_in_both_orders(rows, ":v::skin-tone-4:", "✌🏽")
}

test "any other fault is reported before a clash" {
  (faulty, problem) = each(
    (row("✖\u{fe0f}", "cross"), TableError.ambiguous_alias("cross")),
    (row("👋👋", "waves"), TableError.not_one_sequence("👋👋")),
    (row("❌", "no"), TableError.repeated_sequence("❌")),
    (row("👋", ""), TableError.no_alias("👋")),
    (row("👋", "a:b"), TableError.invalid_alias("a:b")),
    (row("👋", "wave", emoticons: ["o/ "]), TableError.invalid_emoticon("o/ ")),
    (row("👋", "wave", emoticons: [":x:"]), TableError.ambiguous_emoticon(":x:")),
    (row("👋", "wave", fallback: :emoji("🎉")), TableError.unknown_fallback("🎉")),
    (row("👋", "wave", 2, tones: 1), TableError.tones_too_old("👋")),
    (row("👋", "skin-tone-2", tones: 1), TableError.reserved_alias("skin-tone-2")),
  )

  expect Table(cross_and_no_mouth() + [faulty]) fails found and found == problem
}

// Returns `word` in every mix of capitals.
fn all_mixes(word: Str) -> List<Text> {
  var mixes: List<Text> = [""]
  for char in word.chars {
    cases = Set.of(["{char}".lower_ascii(), "{char}".upper_ascii()]).keys()
    mixes = mixes.flat_map(start => cases.map(next => start + next))
  }

  mixes
}

// Makes each conversion with a table that lacks the other's words, and so can't be refused for
// them.
fn has_clash(rows: [Entry]) -> Bool {
  names = Table(rows.map(row => Entry { ..row, emoticons: [] }))
  emoticons = Table(List.filled_by(rows.size, at => Entry { ..rows[at], aliases: ["row{at}"] }))
  rows.any(row => {
    row.aliases.flat_map(alias => all_mixes(":{alias}:")).any(name => {
      converted = emoticons.convert_emoticons(name)
      names.to_emoji(name) == row.sequence and converted != name and converted != row.sequence
    })
      or row.emoticons.any(typed => {
        converted = names.to_emoji(typed)
        converted != typed and converted != row.sequence
      })
  })
}

// Whether the table has both of these, and would clash with no other word.
fn are_at_fault(rows: [Entry], alias: Str, emoticon: Str) -> Bool {
  has_clash(List.filled_by(rows.size, at => Entry {
    ..rows[at],
    aliases: rows[at].aliases.filter(each => each == alias) + ["row{at}"],
    emoticons: rows[at].emoticons.filter(each => each == emoticon),
  }))
}

fn expect_refused_only_for_a_clash(rows: [Entry]) {
  for ordered in [copy rows, rows.reversed()] {
    if has_clash(rows) {
      expect Table(ordered) fails :clash(alias, emoticon) and are_at_fault(rows, alias, emoticon)
    } else {
      expect Table(ordered) succeeds
    }
  }
}

test "one short alias and one short emoticon are refused just if they clash" {
  emoticons = all_texts([":", "a", " ", ")", `\`], 4).filter(text => text.trim() == text)
  for alias in all_texts(["a", " ", "(", ")"], 3) {
    for emoticon in emoticons {
      expect_refused_only_for_a_clash([row("❌", alias), row("😶", "z", emoticons: [emoticon])])
      expect_refused_only_for_a_clash([row("❌", "z, {alias}", emoticons: [emoticon])])
    }
  }
}

data Word { row: u8, is_alias: Bool, picks: OneToFourPicks }
type Words = List<Word> where it.size <= 8

test "a table is refused just if it has a clash" (words: Words) {
  // Two names together can spell the flag.
  var rows = [row("🇺", "u"), row("🇸", "s"), row("🇺🇸", "us")]
  for word in words {
    at = Int(word.row) % rows.size
    if word.is_alias {
      alias = assemble(["u", "U", "é", " ", "\u{a0}", "(", ")", "!"], word.picks)
      if not rows.any(row => row.aliases.has(alias)) { rows[at].aliases.push(alias) }
    } else {
      typed = assemble([":", "u", "U", ":u:", ":s:", ":S:", "é", "u u", "(", ")", `\`], word.picks)
      if not rows.any(row => row.emoticons.has(typed)) { rows[at].emoticons.push(typed) }
    }
  }

  expect_refused_only_for_a_clash(rows)
}

test "a short alias and emoticon with capitals are refused just if they clash" {
  emoticons = all_texts([":", "a", "A", ")"], 3)
  for alias in all_texts(["a", "A", " ", "(", ")"], 3) {
    for emoticon in emoticons {
      expect_refused_only_for_a_clash([row("❌", alias), row("😶", "z", emoticons: [emoticon])])
      expect_refused_only_for_a_clash([row("❌", alias, emoticons: [emoticon, ":{alias}:"])])
      if alias != alias.upper_ascii() {
        expect_refused_only_for_a_clash([
          row("❌", alias),
          row("😶", alias.upper_ascii(), emoticons: [emoticon]),
        ])
      }
    }
  }
}
