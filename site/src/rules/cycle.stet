// Which years are leap years.
import json { Json }

must only panic explicitly

pub const longest_period = 9999

// A period is at least 2, so that Year 1 is never a leap year.
pub type Period = Int where 2 <= it <= longest_period, "Choose from 2 to 9,999 years."
pub const period_limits = (2, longest_period)

// A leap comes every `period` years, except every `skip` years, unless it's every `keep` years.
// Our own calendar's cycle is 4, 100 and 400.
pub data Cycle is Json { period: Period, skip: Period? = none, keep: Period? = none }
  where is_exception_to(skip, some(period)) and is_exception_to(keep, skip)

// An exception has to pick out some of the years of the rule above it, and not all of them.
pub fn is_exception_to(exception: Period?, rule: Period?) -> Bool {
  rarer = exception else return true
  rule is some(commoner) and rarer > commoner and rarer % commoner == 0
}

// The rule as a player is told it, in which the rarest part that fits a year decides.
pub spec fn is_leap_year(cycle: Cycle, year: Int) -> Bool {
  if cycle.keep is some(keep) and year % keep == 0 { return true }
  if cycle.skip is some(skip) and year % skip == 0 { return false }
  year % cycle.period == 0
}

pub fn Cycle.has(self, year: Size) -> Bool {
  claim result == is_leap_year(self, year)

  divides(@keep, year) or (year % @period == 0 and not divides(@skip, year))
}

// Counts the leap years from Year 1 to `year`, without visiting them.
pub fn Cycle.count_through(self, year: Size) -> Int {
  year / @period - multiples(@skip, year) + multiples(@keep, year)
}

fn divides(period: Period?, year: Size) -> Bool { period is some(years) and year % years == 0 }

fn multiples(period: Period?, year: Size) -> Size {
  if period is some(years) { year / years } else { 0 }
}

// The count goes up by one in each leap year, and in no other.
pub proof fn count_follows_the_rule(cycle: Cycle, year: Size) {
  require year >= 1
  claim cycle.count_through(0) == 0
  claim cycle.count_through(year)
    == cycle.count_through(year - 1) + if cycle.has(year) { 1 } else { 0 }
}

// There's only one way to write a given run of leap years, and it shows by the longest period.
pub proof fn leap_years_fix_the_cycle(one: Cycle, other: Cycle) {
  require every year in 1..=longest_period { one.has(year) == other.has(year) }
  claim one == other

  prove one.has(one.period) and other.has(other.period)
  prove one.period == other.period

  if one.skip is some(skip) { prove not one.has(skip) and not other.has(skip) }
  if other.skip is some(skip) { prove not other.has(skip) and not one.has(skip) }
  if one.keep is some(keep) { prove one.has(keep) and other.has(keep) }
  if other.keep is some(keep) { prove other.has(keep) and one.has(keep) }
}
