// Versions of the collaboration's software, and ranges of them.

// Versions compare by their numbers from left to right, so 2.10 comes after 2.9.
pub data Version { major: u32, minor: u32 = 0, patch: u32 = 0 }

Version is Ordered

claim every one: Version {
  every other: Version {
    (one < other) == ((one.major, one.minor, one.patch) < (other.major, other.minor, other.patch))
  }
}

pub Version is Shown {
  fn text(self) -> Text { "{@major}.{@minor}.{@patch}" }
}

pub Version is FromText {
  misfit = "must be a version such as 2.4 or 2.4.1"

  // A number that's left out is 0, and the "v" of a git tag is allowed.
  fn read(text: Str) -> Version? {
    typed = text.trim()
    match (typed.strip_prefix("v") else typed).split('.').list() {
      [major] => Version { major: try part(major) }
      [major, minor] => Version { major: try part(major), minor: try part(minor) }
      [major, minor, patch] => Version {
        major: try part(major),
        minor: try part(minor),
        patch: try part(patch),
      }
      else => none
    }
  }
}

fn part(digits: Str) -> u32? { u32.of(try digits.parse_digits(10)) }

// A range ends at the version with the fix, and not at the last one without it, since "up to 2.4"
// wouldn't say whether 2.4.1 is affected. With no fix yet, it has no end.
pub data VersionRange { first: Version, fixed_in: Version? }
  where fixed_in is not some(fix) or first < fix,
    "The fix has to be in a later version than the first one affected."

pub fn VersionRange.has(self, version: Version) -> Bool {
  claim if version == @first { result }
  claim if version < @first { not result }
  claim if @fixed_in is some(fix) {
    result == (@first <= version < fix)
  } else {
    result == (@first <= version)
  }

  if @fixed_in is some(fix) and version >= fix { return false }
  version >= @first
}

pub fn VersionRange.describe(self) -> Text {
  if @fixed_in is some(fix) { "from {@first}, fixed in {fix}" } else { "from {@first}, no fix yet" }
}

spec fn is_outside(ranges: [VersionRange], version: Version) -> Bool {
  every range in ranges { not range.has(version) }
}

// Returns the first version from `start` on that's in none of these ranges. It's none if a range
// with no end leaves no such version.
pub fn first_outside(ranges: [VersionRange], start: Version) -> Version? {
  claim if result is some(found) { start <= found and is_outside(ranges, found) }
  claim every other: Version {
    if start <= other and is_outside(ranges, other) { result is some(found) and found <= other }
  }

  // This takes one pass if the ranges are in the order of their first versions.
  var version = start
  while ranges.any(range => range.has(version)) {
    invariant start <= version and covers(ranges, start, version)

    for range in ranges {
      if range.has(version) { version = try range.fixed_in }
    }
  }

  version
}

spec fn covers(ranges: [VersionRange], start: Version, end: Version) -> Bool {
  every other: Version {
    if start <= other < end { not is_outside(ranges, other) }
  }
}
