// These are copied from Unicode's lists, Default_Ignorable_Code_Point and White_Space.
const ignorable_ranges: List<(Int, Int)> = [
  (0xad, 0xad), (0x34f, 0x34f), (0x61c, 0x61c), (0x115f, 0x1160), (0x17b4, 0x17b5),
  (0x180b, 0x180f), (0x200b, 0x200f), (0x202a, 0x202e), (0x2060, 0x206f), (0x3164, 0x3164),
  (0xfe00, 0xfe0f), (0xfeff, 0xfeff), (0xffa0, 0xffa0), (0xfff0, 0xfff8), (0x1bca0, 0x1bca3),
  (0x1d173, 0x1d17a), (0xe0000, 0xe0fff),
]

const space_ranges: List<(Int, Int)> = [
  (0x9, 0xd), (0x20, 0x20), (0x85, 0x85), (0xa0, 0xa0), (0x1680, 0x1680), (0x2000, 0x200a),
  (0x2028, 0x2029), (0x202f, 0x202f), (0x205f, 0x205f), (0x3000, 0x3000),
]

fn is_in(ranges: [(Int, Int)], code: Int) -> Bool {
  ranges.any(((first, last)) => first <= code <= last)
}

fn are_twins(one: Str, other: Str) -> Bool {
  Names { months: [one], extra: other }.problem_with(other) == :repeated
}

test "every character counts in a name, but for the ignorable ones and the spaces" {
  set_time_limit(120s)
  for code in 0..=0x10ffff {
    character = Char.of(code) else continue
    (is_ignorable, is_space) = (is_in(ignorable_ranges, code), is_in(space_ranges, code))
    expect are_twins("1{character}2", "12") == is_ignorable
    expect are_twins("1{character}2", "1 2") == is_space
  }
}

// No two of these read the same, and the first reads as nothing.
const readings: List<Text> = ["", "ox", "o x", "xo", "e", "e\u{301}", "🐺"]

type Disguise = ignorable(at: u8, which: u16) | space(at: u8, which: u16) | capitals | composed

// One of the readings, typed in some way that leaves it reading the same.
pub data AnyName { reading: u8, disguises: List<Disguise> } where disguises.size <= 4

pub fn AnyName.is_blank(self) -> Bool { @plain() == "" }

pub fn AnyName.plain(self) -> Text { readings[Int(@reading) % readings.size] }

pub fn AnyName.typed(self) -> Text {
  var name = @plain()
  for disguise in @disguises {
    name = match disguise {
      :ignorable(at, which) => with_one_of(name, ignorable_ranges, which, gaps(name), at)
      :space(at, which) => with_one_of(name, space_ranges, which, gaps_by_words(name), at)
      :capitals => unicode.upper(name)
      :composed => unicode.nfc(name)
    }
  }

  name
}

fn gaps(name: Str) -> List<Int> {
  var found: List<Int> = [0]
  for character in name.chars { found.push(found[found.size - 1] + "{character}".size) }
  found
}

// A space may go at either end, or beside another.
fn gaps_by_words(name: Str) -> List<Int> {
  gaps(name).filter(at => at == 0 or at == name.size or name[at] == ' ')
}

fn with_one_of(name: Str, ranges: [(Int, Int)], which: Int, places: [Int], place: Int) -> Text {
  (first, last) = ranges[which % ranges.size]
  character = Char.of(first + which % (last - first + 1)) else panic("it isn't a surrogate")
  at = places[place % places.size]
  "{name[..at]}{character}{name[at..]}"
}
