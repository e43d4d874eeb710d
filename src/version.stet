// The version of Unicode Emoji that added a sequence, or the latest one that a device can show.
pub data Version { major: Size, minor: Size }

pub Version is Ordered

pub fn Version.new(major: Size, minor: Size = 0) -> Version { Version { major, minor } }

// Reads a version such as "13.1", or "13" for 13.0.
pub fn Version.read(text: Str) -> Version? {
  (major, minor) = text.cut('.')
  Version(try read_number(major), try read_number(minor else "0"))
}

fn read_number(digits: Str) -> Size? { Size.of(try digits.to_u64()) }

pub Version is Shown {
  fn text(self) -> Text { "{@major}.{@minor}" }
}
