pub fn version(text: Str) -> Version { Version.read(text) else panic("that isn't a version") }

// `fixed_in` is "" if there's no fix.
pub fn range(first: Str, fixed_in: Str) -> VersionRange {
  VersionRange { first: version(first), fixed_in: Version.read(fixed_in) }
}

test "versions compare by number, and not by spelling" {
  expect version("2.9") < version("2.10") < version("2.10.1") < version("10")
  expect version(each("2.4", "2.4.0", "v2.4", " 2.04 ")) == Version { major: 2, minor: 4 }
}

test "text that has no sure place in the order is refused" {
  typed = each("", "v", "2.", ".4", "2..4", "2.4-rc1", "2.4.1.9", "-1", "+2", "9f3a", "99999999999")
  expect Version.read(typed) is none
}

test "a version reads back as it's printed" (printed: Version) {
  expect Version.read("{printed}") == printed
}

test "a range has its first version, and not the one with the fix" {
  tried = ["2.3.9", "2.4", "2.9.7", "2.10", "3"].map(version)
  expect tried.map(it => range("2.4", "2.10").has(it)) == [false, true, true, false, false]
  expect tried.map(it => range("2.4", "").has(it)) == [false, true, true, true, true]
}

test "the first safe version steps over ranges that touch or overlap" {
  ranges = [
    range("2.5", "2.6"), range("1", "1.5"), range("2", "2.3"), range("2.2", "2.5"), range("3", ""),
  ]
  expect first_outside(ranges, version("1.7")) == version("1.7")
  expect first_outside(ranges, version("1.2")) == version("1.5")
  expect first_outside(ranges, version("2.1")) == version("2.6")
  expect first_outside(ranges, version("3.1")) is none
  expect first_outside([range("2", "2.3"), range("2.3", "")], version("2.1")) is none
}
