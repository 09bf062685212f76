// Dates, drifts and leap rules, put into English.
import ./rules/calendar { Date, Day }
import ./rules/cycle { Cycle }
import ./rules/names { Names }
import ./rules/notebook { Note, Pace }
import ./rules/sheet { Misfit }

pub fn ordinal(number: Int) -> Text {
  suffix = match (number % 100, number % 10) {
    (11..=13, _) => "th"
    (_, 1) => "st"
    (_, 2) => "nd"
    (_, 3) => "rd"
    else => "th"
  }

  "{number}{suffix}"
}

pub fn days(count: Int) -> Text { counted(count, "day") }

pub fn counted(count: Int, noun: Str) -> Text {
  "{count.with_commas()} {noun}{if count == 1 { "" } else { "s" }}"
}

pub fn date(names: Names, named: Date) -> Text {
  "{ordinal(named.day)} of {names.name_of(named.month)}, Year {named.year.with_commas()}"
}

pub fn drift(note: Note) -> Text {
  amount = note.drift else return "Not in your calendar"
  if amount == 0 {
    "Agrees"
  } else {
    "{days(amount.abs())} {if amount > 0 { "short" } else { "over" }}"
  }
}

pub fn pace(rate: Pace) -> Text {
  match rate {
    :days_a_year(100) => "1 day a year"
    :days_a_year(hundredths) => "{decimal(hundredths)} days a year"
    :years_a_day(100) => "1 day a year"
    :years_a_day(hundredths) => "1 day in {decimal(hundredths)} years"
  }
}

fn decimal(hundredths: Int) -> Text {
  whole = (hundredths / 100).with_commas()
  if hundredths % 100 == 0 { whole } else { "{whole}.{(hundredths % 100).zero_pad(2)}" }
}

pub fn how_often(cycle: Cycle) -> Text {
  var text = "every {cycle.period.with_commas()} years"
  if cycle.skip is some(skip) { text.add(", except every {skip.with_commas()}") }
  if cycle.keep is some(keep) { text.add(", unless it's every {keep.with_commas()}") }
  text
}

pub fn leap_years(cycle: Cycle) -> Text {
  var text = "In years {multiples(cycle.period)}"
  if cycle.skip is some(skip) { text.add(" but not {multiples(skip)}") }
  if cycle.keep is some(keep) { text.add(" yet still {multiples(keep)}") }
  text
}

fn multiples(period: Int) -> Text { "{period}, {2 * period}…" }

pub fn needs(subject: Str, limits: (Int, Int)) -> Text {
  "{subject} needs a whole number from {limits.0} to {limits.1.with_commas()}."
}

// The sheet goes on without an exception that doesn't fit.
pub fn misfit_on_sheet(problem: Misfit) -> Text {
  period =
    problem.rule else return "{problem.exception} is left out until the line above it is filled in."
  "{problem.exception} is left out, since it isn't a larger multiple of {period}."
}

// The workshop waits for it to be mended.
pub fn misfit_in_draft(problem: Misfit) -> Text {
  period = problem.rule
    else return "{problem.exception} doesn't fit until the period before it is filled in."
  "{problem.exception} doesn't fit, since it isn't a larger multiple of {period}."
}

// Reads a number of days, whose digits may be grouped in threes by commas or spaces. Other commas
// are refused, since "1,5" and "0,500" are more likely fractions.
pub fn read_days(typed: Str) -> Day? {
  groups = typed.trim().replace(" ", ",").split(',').list()
  if groups.size > 1 and (groups[0].size > 3 or groups[0].starts_with("0")) { return none }
  for index, group in groups {
    if group.is_empty() or (index > 0 and group.size != 3) { return none }
  }

  Day.of(try groups.join("").parse_digits(10))
}

// Says why `read_days` refused some text.
pub fn days_problem(typed: Str) -> Text {
  digits = typed.replace(",", "").replace(" ", "")
  if digits.size > 15 and digits.bytes.all(byte => byte.is_digit()) {
    "Even a wolf runs out of sun. Keep it to 15 digits."
  } else {
    "Give a whole number of days, such as 40 or 12,500."
  }
}

pub proof fn a_number_reads_back(number: Day) {
  claim read_days("{number}") == number
  claim not "{number}".is_blank()
}
