import emoji { Table }
import ./helpers { assemble, row }
import ./sample { emojis, heart, reactions, rows }

fn converted(text: Str) -> Text { emojis().convert_emoticons(text) }

test "every emoticon is converted when it stands alone" {
  for entry in rows() {
    for emoticon in entry.emoticons {
      expect converted(emoticon) == entry.sequence
      expect converted("a {emoticon} b") == "a {entry.sequence} b"
    }
  }
}

test "any whitespace sets an emoticon apart" {
  space = each(" ", "\t", "\r\n", "\u{a0}", "\u{3000}")
  expect converted(":){space}<3{space}") == "🙂{space}{heart}{space}"
}

test "an emoticon may end a sentence" {
  expect converted("Really :D?! Yes :), soon (I hope :/).")
    == "Really 😃?! Yes 🙂, soon (I hope 😕)."
}

test "the longest emoticon wins, and none is found inside it" {
  expect converted(":)) (^ ^)") == "😃 🙂"
}

test "words, times and addresses are left alone" {
  text = each(
    "boxD xDSL éxD xDé xD\u{301} 日本xD :Done f(8) (18) a<3 <30 great:)",
    "12:30 9:3 10:00:01 at :30 :3.5 :0,5 8:0)",
    `http://example.com :// example.com/:) example.com/?a=:D&b C:\ C:\Users`,
    "xD@example.com a.xD@example.com xD.example.com mailto:Dan@example.com host:3 fe80::3 ::D",
  )

  expect converted(text) == text
}

test "a time or an address is left alone at the end of a remark in parentheses" {
  text = each("(see you at 8)", "12 Main St (Apt 8), Leeds", "(call (555) 0100 from 7 to 8)")
  expect converted(text) == text
}

test "a parenthesis protects an emoticon that could close it, but not a word before its end" {
  expect Table(reactions()).convert_emoticons("so sad )-: (so sad )-: really) (made in Adobe XD)")
    == "so sad 🙁 (so sad )-: really) (made in Adobe 😆)"
}

test "what stands before an emoticon's first `)` decides whether a parenthesis protects it" {
  kept: List<Text> = [")", "):", "8)", "B8)-", "é)", "°)"]
  others: List<Text> = ["XD", ":)", "8-)", "B8 )", "(:"]
  known = Table([row("😎", "cool", emoticons: kept + others)])
  for face in kept {
    expect known.convert_emoticons("(a {face} b") == "(a {face} b"
  }

  for face in others { expect known.convert_emoticons("(a {face} b") == "(a 😎 b" }
}

test "an emoticon is converted even where it was meant as a word" {
  known = Table(rows() + [row("😧", "anguished", emoticons: ["D:"])])
  expect known.convert_emoticons("open D: now") == "open 😧 now"
    and converted("8) Eggs") == "😃 Eggs"
}

test "a parenthesis in an emoticon neither opens a remark nor closes one" {
  known = Table(rows() + [row("🙁", "frown", emoticons: [":("])])
  expect known.convert_emoticons(":( 8) (yes :) xD at 8) 8)") == "🙁 😃 (yes 🙂 😃 at 8) 😃"
}

test "names and emoticons don't disturb each other" {
  known = emojis()
  expect known.to_emoji(":) :wave:") == ":) 👋" and known.to_names(":) 👋") == ":) :wave:"
  expect converted(`(:wave:) :\wave: :100:`) == `(:wave:) :\wave: :100:`
}

// Takes punctuation off the end of a word, until what's left is an emoticon.
fn model_word(word: Str) -> Text {
  for size in reverse 1..=word.size {
    for entry in rows() {
      if entry.emoticons.has(word[..size]) { return entry.sequence + word[size..] }
    }

    if not ".,!?)".has(word[size - 1]) { break }
  }

  word
}

test "it agrees with a model that looks at one word at a time" (picks: List<u8>) {
  text = assemble([" ", ":)", ")", " ", ".", "xD", ":", "3", "/", "é", "👋", "@"], picks)
  expect converted(text) == text.split(' ').map(word => model_word(word)).join(" ")
}

const short_words: List<Text> = ["8", "30", "B", "o", "pm", "4b", "Б", "号"]

// Each word of a prose text, with the parentheses that it opens and those that it may close.
data Word { pick: u8, opens: u8, closes: u8, gap: u8 }

// Returns words and numbers whose parentheses all come in pairs.
fn prose(words: [Word]) -> Text {
  gaps = [" ", ", ", ". ", "\n", "\u{a0}"]
  var text = "", depth = 0
  for word in words {
    opens = Int(word.opens % 3)
    closes = min(Int(word.closes % 4), depth + opens)
    depth += opens - closes
    text.add(gaps[Int(word.gap) % gaps.size] + "(".repeat(opens))
    text.add(short_words[Int(word.pick) % short_words.size] + ")".repeat(closes))
  }

  text + ")".repeat(depth)
}

test "prose keeps every word and parenthesis, whatever they spell together" (words: List<Word>) {
  faces = short_words.flat_map(word => ["{word})", "{word}))"])
  known = Table([row("😎", "cool", emoticons: faces)])
  text = prose(words)
  expect known.convert_emoticons(text) == text

  // The same characters are emoticons where they close nothing.
  for face in faces {
    expect known.convert_emoticons("{face}{text} {face}") == "😎{text} 😎"
  }
}
