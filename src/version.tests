test "versions compare as numbers, and not as text" {
  expect Version(0, 6) < Version(1) and Version(5) < Version(11) and Version(13) < Version(13, 1)
}

test "a version reads back" (version: Version) { expect Version.read("{version}") == version }

expect Version.read("13") == Version(13, 0)
expect Version.read(each("", "13.", ".1", "-1", "1.2.3", "new", "99999999999999999999")) is none
