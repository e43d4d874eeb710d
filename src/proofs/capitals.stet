// Lets a claim compare texts apart from their capitals.

// Whether the two differ at most in the capitals of their letters A to Z.
pub spec fn are_alike(one: [u8], other: [u8]) -> Bool {
  one.size == other.size
    and every at in 0..one.size { one[at].lower_ascii() == other[at].lower_ascii() }
}

pub proof fn alike_in_lowercase(one: Str, other: Str) {
  claim are_alike(one, other) == (one.lower_ascii() == other.lower_ascii())
}
