// Texts that are built from whole emoji, by the grammar in Unicode's UTS #51. The test knows where
// each one ends because it put it there, so no code of the package or of a library judges that.
import emoji { Entry, Table, Version }
import ./helpers { OneToFourPicks, row }
import ./sample { keycap_one, scotland }

const elements: List<Text> = [
  "👩",
  "👩🏽",
  "🤝🏻",
  "☝🏿",
  "❤\u{fe0f}",
  "🏳\u{fe0f}",
  "🏴",
  scotland,
  "🇺🇸",
  "🇸🇺",
  keycap_one,
  "#\u{20e3}",
  "\u{1fc00}",
]

const plain_texts: List<Text> = [
  "a",
  "1",
  "#",
  " ",
  "\r\n",
  "e\u{301}",
  "日",
  "a\u{200d}",
  "\u{600}",
]

// An emoji is its elements with joiners between them.
type Piece = plain(u8) | listed(OneToFourPicks) | unlisted(OneToFourPicks)
type Pieces = List<Piece> where it.size <= 20

fn Piece.spelling(self) -> Text {
  match self {
    :plain(pick) => plain_texts[Int(pick) % plain_texts.size]
    :listed(picks) | :unlisted(picks) => {
      picks.map(pick => elements[Int(pick) % elements.size]).join("\u{200d}")
    }
  }
}

// Every element has an entry too, so a sequence that was cut would be converted in part.
fn rows_for(pieces: [Piece]) -> List<Entry> {
  var sequences = copy elements
  for piece in pieces {
    if piece is :listed(_) { _ = sequences.push_unique(piece.spelling()) }
  }

  var rows = List<Entry>()
  for at, sequence in sequences { rows.push(row(sequence, "n{at}", fallback: :name)) }

  rows
}

fn expect_whole_emoji(pieces: [Piece]) {
  rows = rows_for(pieces)
  var text = "", named = "", places = List<(Int, Text)>()
  for piece in pieces {
    spelling = piece.spelling()
    if piece is not :plain(_) { places.push((text.size, spelling)) }
    text.add(spelling)
    at = rows.find_where(entry => entry.sequence == spelling)
    named.add(if at is some(number) { ":n{number}:" } else { spelling })
  }

  known = Table(rows)
  expect known.scan(text).map(found => (Int(found.start), "{found.sequence}")) == places
  expect known.to_names(text) == named and known.to_emoji(named) == text
  expect known.for_device(text, Version(0)) == named and known.for_device(text, Version(1)) == text
}

test "two elements are one emoji if they're joined, and two if they only touch" {
  first = u8(each(0..elements.size))
  second = u8(each(0..elements.size))
  expect_whole_emoji([:listed([first]), :listed([second]), :unlisted([first, second])])
  expect_whole_emoji([:listed([first, second]), :unlisted([first, second, first])])
}

test "each emoji is converted whole or left whole, whatever is around it" (pieces: Pieces) {
  expect_whole_emoji(pieces)
}
