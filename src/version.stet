// The version of Unicode Emoji that added a sequence, or the latest one that a device can show.
pub data Version { major: Size, minor: Size }

pub Version is Ordered

pub fn Version.new(major: Size, minor: Size = 0) -> Version { Version { major, minor } }

fn read_number(digits: Str) -> Size? { Size.of(try digits.to_u64()) }

pub Version is FromText {
  is_number = true
  misfit = "must be a version such as 13.1"

  // Reads a version such as "13.1", or "13" for 13.0.
  fn read(text: Str) -> Version? {
    (major, minor) = text.cut('.')
    Version(try read_number(major), try read_number(minor else "0"))
  }
}

pub Version is Shown {
  fn text(self) -> Text { "{@major}.{@minor}" }
}
