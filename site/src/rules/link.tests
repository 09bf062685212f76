import ./invention { AnyCalendar, AnyInvention, fen, fen_names, invented, tick_tock }

// Don't record this afresh. If it stops opening the Fen, so has every link that's been sent.
pub const fen_code =
  "BmNhSfAhTu3YYqH0VdWSEtPHXM284JcwPf-8QucwnpyJWvGhuJfr4n5ukbePaLO6jdkVqjOiwDdC86832e7e"

test "the Fen's code is as it always has been" {
  expect code_of(fen()) == fen_code and read(fen_code) == fen()
}

test "a code opens just the puzzle that was invented" (drawn: AnyInvention) {
  expect read(code_of(drawn.build())) == drawn.build()
}

test "a code that's cut short or run on opens nothing" (drawn: AnyInvention) {
  code = code_of(drawn.build())
  for size in 0..code.size { expect read(code[..size]) is none }
  expect read("{code}0") is none
}

test "the Fen's code opens nothing once any character is changed to any other" {
  for at in 0..fen_code.size {
    for other in List.filled_by(95, i => Char(u8(32 + i))) + ['é'] {
      changed = "{fen_code[..at]}{other}{fen_code[at + 1..]}"
      expect (read(changed) is none) == (changed != fen_code)
    }
  }
}

test "a code's length tells nothing but the names" (drawn: AnyInvention) {
  made = drawn.build()
  plain = Calendar { months: made.names.months.map(_ => Days(1)) }
  simplest = invented(made.names, 1, plain, Date { year: 400, month: :ordinary(0), day: 1 })
  expect code_of(made).size == code_of(simplest).size
}

test "having no leaps leaves no pattern in a code" {
  code = code_of(tick_tock())
  runs = List.filled_by(code.size - 2, at => Text(code[at..at + 3]))
  expect Set.of(runs).size == runs.size
}

// Gives a code with a good checksum, whatever it holds.
pub fn forged(numbers: List<Int>, names: Names) -> Text {
  encode(bytes.encode((numbers, copy names.months, names.extra)))
}

pub const fen_numbers: List<Int> = [20, 61, 9, 2, 1, 2, 10, 50, 7, 0, 3, 12, 0, 501, 0, 5, 12]

test "a code with a good checksum is refused if the workshop would refuse its puzzle" {
  expect forged(fen_numbers, fen_names) == fen_code
  (place, number) = each(
    (0, 0),
    (0, 100),
    (3, 100),
    (4, 3),
    (5, 1),
    (5, 0),
    (6, 0),
    (7, 55),
    (7, 10_000),
    (13, 399),
    (13, 504),
    (13, 1002),
    (14, 4),
    (14, -1),
    (15, 8),
    (16, 0),
    (16, 100),
  )
  var numbers = copy fen_numbers
  numbers[place] = number
  expect read(forged(numbers, fen_names)) is none
}

test "so is one with a name that won't do, or with too few or too many months" {
  for name in ["", " Frost", "mud", "EEL", "Thirteen long"] {
    expect read(forged(fen_numbers, Names { ..fen_names, months: ["Mud", "Reed", name] })) is none
  }

  count = each(0..=13)
  numbers = List.filled(count, 30) + List.filled(10, 0) + [400, 1, 1, 12]
  names = Names { months: List.filled_by(count, i => "Month {i}"), extra: "Eel" }
  expect (read(forged(numbers, names)) is not none) == (2 <= count <= 12)
}

test "no numbers in a code make the page panic" (changes: List<(u8, Int)>) {
  var numbers = copy fen_numbers
  for (place, number) in changes { numbers[Int(place) % numbers.size] = number }
  if read(forged(numbers, fen_names)) is some(made) { expect numbers_of(made) == numbers }
}
