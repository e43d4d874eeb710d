// Says what a toned form is, in terms of bytes.
part of tones

// The tones are U+1F3FB to U+1F3FF.
pub spec fn tone_bytes(tone: Tone) -> [u8] { [0xf0, 0x9f, 0x8f, u8(0xbb + tone - 2)] }

pub spec fn toned(base: [u8], tone: Tone) -> [u8] {
  width = if base.size == 0 { 0 } else { min(utf8_width(base[0]), base.size) }
  rest = base[width..]
  base[..width] + tone_bytes(tone) + if rest.starts_with("\u{fe0f}") { rest[3..] } else { rest }
}

pub spec fn suffix(tone: Tone) -> [u8] {
  claim result == [':'] + suffix_word(tone).bytes + [':']

  ":skin-tone-".bytes + [u8('0' + tone)] + [':']
}

pub spec fn tone_named(word: [u8]) -> Tone? {
  if word.size == 11 and word[..10].equals_no_case_ascii("skin-tone-") and '2' <= word[10] <= '6' {
    Int(word[10] - '0')
  } else {
    none
  }
}

// Whether `sequence` is one of the toned forms that `entry` stands for.
pub spec fn is_form_of(sequence: [u8], entry: Entry) -> Bool {
  entry.tones is not none and any tone: Tone { sequence == toned(entry.sequence, tone) }
}

// Whether `row` is what one of those counts as.
pub spec fn is_toned_row(row: Entry, entry: Entry) -> Bool {
  is_form_of(row.sequence, entry)
    and entry.tones == row.version
    and row.aliases == entry.aliases.first_items(1)
    and row.emoticons.is_empty()
    and row.fallback is :automatic
    and row.tones is none
}

// `is_base` and `origin_of`, for any bytes.
pub spec fn Tones.has_base(self, sequence: [u8]) -> Bool {
  sequence.size <= Size.max_items() and is_utf8(sequence) and @bases.has(sequence)
}

pub spec fn Tones.origin(self, form: [u8]) -> Origin? {
  if form.size <= Size.max_items() and is_utf8(form) { @origin_by_form.get(form) } else { none }
}

// Whether it has all five toned forms of `entry`.
pub spec fn Tones.gives(self, entry: Entry) -> Bool {
  @is_base(entry.sequence) and every tone: Tone {
    @origin(toned(entry.sequence, tone)) == Origin { base: entry, tone }
  }
}
