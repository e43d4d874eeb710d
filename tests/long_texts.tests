import emoji { Entry, Table, Version }
import ./helpers { row }
import ./sample { emojis, people, toned_astronaut }

// Enough that a scan which went back over a run would never finish in time.
const repeats = 200_000

test "a long run with nothing to convert passes through every conversion" {
  known = emojis()
  run = each(":", `\`, ".", "🇺", "👩\u{200d}", "🇺🇸\u{200d}").repeat(repeats)
  text = ":){run}a:"
  expect known.to_names(text) == text and known.to_emoji(text) == text
  expect known.convert_emoticons(text) == text and known.for_device(text, Version(0)) == text
}

test "a long text is converted to its end" {
  known = emojis()
  text = toned_astronaut.repeat(repeats)
  named = ":astronaut_tone3:".repeat(repeats)
  expect known.to_names(text) == named and known.to_emoji(named) == text
  expect known.for_device(text, Version(1)) == "👩".repeat(repeats)
  expect known.for_device("🪅👋🏽".repeat(repeats), Version(1)) == ":piñata:👋".repeat(repeats)
  expect known.convert_emoticons(":) ".repeat(repeats)) == "🙂 ".repeat(repeats)
}

test "a long text of toned forms and suffixes is converted to its end" {
  known = Table(people())
  backslashes = `\`.repeat(repeats)
  text = "👋🏽👋:skin-tone-4:".repeat(repeats) + "👋:{backslashes}skin-tone-4:"
  named =
    `:wave::skin-tone-4::wave::\skin-tone-4:`.repeat(repeats) + ":wave::\\{backslashes}skin-tone-4:"
  expect known.to_names(text) == named and known.to_emoji(named) == text
}

test "a table of many emoticons that begin alike is quick to build and to use" {
  faces = List.filled_by(repeats, at => "(^{at}^)")
  known = Table([row("🙂", "smile", emoticons: faces)])
  expect known.convert_emoticons(faces.join(" (no) ")) == "🙂 (no) ".repeat(repeats - 1) + "🙂"
}

test "a table of many names, and emoticons of many sizes, is quick to check for clashes" {
  aliases = List.filled_by(repeats, at => "o o o o o o o o {at}")
  faces = List.filled_by(5000, at => "o" + "_".repeat(5000 - at))
  entry = Entry { ..row("🙂", "smile"), aliases, emoticons: faces }
  expect Table([entry]) succeeds
  expect Table([entry, row("⭕", "o", emoticons: [">:o:<"])]) fails :clash("o", ">:o:<")
}

test "a long name is quick to check for clashes in all its capitals" {
  alias = "(b) ".repeat(repeats) + "d"
  long = Entry { ..row("💊", "pill"), aliases: [alias], emoticons: ["B)", ":{alias}:"] }
  expect Table([long]).to_emoji(":{alias.upper_ascii()}:") == "💊"
  expect Table([long, row("😧", "anguished", emoticons: ["D:"])]) fails :clash(_, "D:")
}

fn private_picture(number: Int) -> Char {
  Char.of(u32(0xe000 + number)) else panic("a private picture is a character")
}

test "every call is quick with a large table, wherever its words differ" {
  (prefix, suffix) = each(("(^^^^^^^^", ""), ("", "^^^^^^^^)"), ("ツ", "ツ"))
  var rows = List<Entry>()
  for at in 0..repeats {
    word = "{prefix}{at.zero_pad(6)}{suffix}"
    sequence = "{private_picture(at / 1000)}\u{200d}{private_picture(at % 1000)}"
    rows.push(row(sequence, word, emoticons: [word]))
  }

  known = Table(rows)
  text = rows.map(entry => entry.sequence).join(" ")
  named = rows.map(entry => ":{entry.aliases[0]}:").join(" ")
  expect known.convert_emoticons(rows.map(entry => entry.emoticons[0]).join(" ")) == text
  expect known.to_names(text) == named and known.to_emoji(named) == text
  expect known.for_device(text, Version(0)) == named and known.scan(text).size == rows.size
}

test "every call is quick with a table of many toned forms" {
  var rows = List<Entry>(), text = "", named = ""
  for at in 0..repeats / 5 {
    (first, last) = (private_picture(at / 1000), private_picture(at % 1000))
    rows.push(row("{first}\u{200d}{last}", "n{at}", tones: 2))
    text.add("{first}🏿\u{200d}{last}")
    named.add(":n{at}::skin-tone-6:")
  }

  known = Table(rows)
  expect known.to_names(text) == named and known.to_emoji(named) == text
  expect known.for_device(text, Version(1)) == rows.map(entry => entry.sequence).join("")
  expect known.scan(text).count(found => found.origin is not none) == rows.size
}
