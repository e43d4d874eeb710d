// Lets a claim read the characters in some bytes.

// The code point that `text` begins with, or -1 if it doesn't begin with a whole character.
pub spec fn first_point(text: [u8]) -> Int {
  if text.size > 0 and utf8_whole(text, 0) { utf8_point(text, 0) } else { -1 }
}

// The code point that begins `back` bytes before the end of `text`, or else -1.
pub spec fn point_from_end(text: [u8], back: Int) -> Int {
  if 0 <= back <= text.size { first_point(text[text.size - back..]) } else { -1 }
}

// Unicode's White_Space.
pub spec fn is_space_point(point: Int) -> Bool {
  point is 0x9..=0xd | 0x20 | 0x85 | 0xa0 | 0x1680 | 0x2000..=0x200a
    or point is 0x2028 | 0x2029 | 0x202f | 0x205f | 0x3000
}
