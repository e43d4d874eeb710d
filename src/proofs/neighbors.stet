// Proves what becomes of a sequence, or of plain text, when something else is put after it.
part of sequences

// Whether the sequence `first` isn't read as a unit when `rest` comes right after it.
pub spec fn merges(first: [u8], rest: [u8]) -> Bool {
  first.size > 0 and sequence_size(first + rest) != first.size
}

// Whether `text` can't complete a character or a keycap that comes before it.
pub spec fn starts_afresh(text: [u8]) -> Bool {
  text.size == 0 or text[0] == ':' or starts_emoji(text)
}

// The opening that's left where a run ends.
spec fn last_opening(opening: Opening, text: [u8]) -> Opening {
  decreases text.size

  if not goes_on(opening, text) { return opening }
  last_opening(opening_after(opening, first_point(text)), text[utf8_width(text[0])..])
}

// More text changes neither a whole character nor that an emoji begins.
pub proof fn start_is_kept(text: [u8], rest: [u8]) {
  require first_point(text) >= 0
  claim first_point(text + rest) == first_point(text)
  claim if starts_emoji(text) { starts_emoji(text + rest) }
}

pub proof fn plain_start_is_kept(text: [u8], rest: [u8]) {
  require text.size > 0, starts_afresh(rest)
  claim first_point(text + rest) == first_point(text)
  claim starts_emoji(text + rest) == starts_emoji(text)
}

proof fn run_is_extended(opening: Opening, text: [u8], rest: [u8]) {
  require run_size(opening, text) == text.size
  decreases text.size
  claim run_size(opening, text + rest) == text.size + run_size(last_opening(opening, text), rest)

  if text.size > 0 {
    width = utf8_width(text[0])
    run_is_extended(opening_after(opening, first_point(text)), text[width..], rest)
  }
}

proof fn run_is_whole(opening: Opening, text: [u8]) {
  spec size = run_size(opening, text)

  decreases text.size

  claim run_size(opening, text[..size]) == size
  claim if size > 0 { first_point(text[..size]) == first_point(text) }
  claim if size > 0 and starts_emoji(text) { starts_emoji(text[..size]) }

  if size > 0 {
    width = utf8_width(text[0])
    run_is_whole(opening_after(opening, first_point(text)), text[width..])
  }
}

proof fn merges_if_it_goes_on(sequence: [u8], rest: [u8]) {
  require is_whole(sequence)
  claim merges(sequence, rest) == goes_on(last_opening(:emoji, sequence), rest)

  run_is_extended(:emoji, sequence, rest)
}

pub proof fn leading_is_whole(text: [u8]) {
  require starts_emoji(text)

  spec size = sequence_size(text)
  claim is_whole(text[..size]) and first_point(text[..size]) == first_point(text)
  claim not merges(text[..size], text[size..])

  run_is_whole(:emoji, text)
}

pub proof fn only_the_start_matters(sequence: [u8], one: [u8], other: [u8]) {
  require is_whole(sequence)
  require first_point(one) == first_point(other), starts_emoji(one) == starts_emoji(other)
  claim merges(sequence, one) == merges(sequence, other)

  merges_if_it_goes_on(sequence, one)
}

pub proof fn plain_text_treats_all_alike(one: [u8], other: [u8], rest: [u8]) {
  require is_whole(one), is_whole(other), not starts_emoji(rest)
  claim merges(one, rest) == merges(other, rest)

  merges_if_it_goes_on(one, rest)
}

pub proof fn nothing_merges_with_a_colon(sequence: [u8], rest: [u8]) {
  require is_whole(sequence), rest.size == 0 or rest[0] == ':'
  claim not merges(sequence, rest)

  merges_if_it_goes_on(sequence, rest)
}

// No emoji begins inside a name whose alias has none.
pub proof fn name_is_plain(alias: [u8], rest: [u8]) {
  require has_none(alias)

  spec text = [':'] + alias + [':'] + rest
  claim every at in 0..alias.size + 2 { not starts_emoji(text[at..]) }

  // The closing colon keeps the alias's last character from joining what follows.
  prove every at in 1..alias.size + 1 { not starts_emoji(text[at..]) } by {
    // From here, the text is an end of the alias and then the colon.
    prove text[at..] == alias[at - 1..] + ([':'] + rest)

    // That end begins with no emoji, and a colon after it can't make one.
    plain_start_is_kept(alias[at - 1..], [':'] + rest)
  }
}
