test "ordinals" {
  expect [1, 2, 3, 4, 11, 12, 13, 21, 22, 23, 101, 111].map(n => ordinal(n)).join(" ")
    == "1st 2nd 3rd 4th 11th 12th 13th 21st 22nd 23rd 101st 111th"
}

test "paces" {
  expect pace(:years_a_day(700)) == "1 day in 7 years"
  expect pace(:years_a_day(123_405)) == "1 day in 1,234.05 years"
  expect pace(each(Pace.days_a_year(100), Pace.years_a_day(100))) == "1 day a year"
  expect pace(:days_a_year(171)) == "1.71 days a year"
}

test "a number of days reads back as it's written" (day: Day) {
  expect read_days("{day}") == day and read_days(" {day.with_commas()} ") == day
}

test "what isn't a whole number of days is refused" {
  expect read_days(each("", " ", "-1", "1.5", "1,5", "1,", ",100", "1e6", "soon")) is none
  expect read_days(each("1,000,000,000,000,000", "99999999999999999999999")) is none
  expect read_days("12 500") == 12_500 and read_days("0500") == 500
}

test "only a number that's too long is blamed for its length" {
  expect days_problem(each("1,5", "123,456,789,012,34", "")).starts_with("Give a whole number")
  expect days_problem("1,000,000,000,000,000").ends_with("Keep it to 15 digits.")
}

type Group = Int where 0 <= it <= 1200
type Width = Int where 1 <= it <= 4

test "grouped digits are read just if that's how their number is written" (
  first: (Group, Width),
  second: (Group, Width),
  third: (Group, Width)?,
  is_spaced: Bool,
) {
  var groups: List<(Group, Width)> = [first, second]
  if third is some(group) { groups.push(group) }
  digits = groups.map(((group, width)) => group.zero_pad(width))
  number = digits.join("").to_int() else panic("those are all digits")
  is_well_written = digits.join(",") == number.with_commas()
  expect read_days(digits.join(if is_spaced { " " } else { "," }))
    == if is_well_written { Day.of(number) } else { none }
}
