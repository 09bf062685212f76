// The first day on which two calendars disagree.
import ./calendar { Calendar, Day }
import ./cycle

// A proof can't rule out running out of memory, so this is about the calls that return.
spec fn agree_on(one: Calendar, other: Calendar, day: Day) -> Bool {
  if one.date_of(day) returns date {
    if other.date_of(day) returns other_date { date == other_date }
  }
}

// Calendars that are written differently always part, so this is none only for identical ones.
pub fn first_parting(one: Calendar, other: Calendar) -> Day? {
  claim (result is none) == (one == other)
  claim if result is some(day) { one.date_of(day) != other.date_of(day) }
  claim if result is some(day) {
    every earlier: Day { earlier >= day or agree_on(one, other, earlier) }
  }

  if one == other { return none }

  // Whole years are much quicker to compare than days, so skip those that are alike.
  alike = years_alike(one, other)
  var day: Day = one.days_in_years(alike)
  prove every earlier: Day { earlier >= day or agree_on(one, other, earlier) } by {
    like_years_have_like_dates(one, other, alike, earlier)
  }

  while one.date_of(day) == other.date_of(day) { day += 1 }

  day
}

// Counts the years before the first whose months differ.
fn years_alike(one: Calendar, other: Calendar) -> Size {
  proved require one != other
  claim never panics
  claim one.year(result + 1) != other.year(result + 1)
  claim result < cycle.longest_period
  claim every number in 1..=result { one.year(number) == other.year(number) }

  for number in 1..=cycle.longest_period {
    if one.year(number) != other.year(number) { return number - 1 }
  }

  proof calendar.years_fix_the_calendar(one, other)
  panic("different months show in Year 1, and a different rule by the end of its longest period")
}

proof fn like_years_have_like_dates(one: Calendar, other: Calendar, count: Size, day: Day) {
  require count <= cycle.longest_period
  require every number in 1..=count { one.year(number) == other.year(number) }
  claim one.days_in_years(count) == other.days_in_years(count)
  claim if day < one.days_in_years(count) { agree_on(one, other, day) }

  if count > 0 {
    like_years_have_like_dates(one, other, count - 1, day)
    calendar.years_follow_on(one, count)
    if one.days_in_years(count - 1) <= day < one.days_in_years(count) {
      date = one.date_of(day)
      if date.year < count { calendar.years_are_in_order(one, date.year, count - 1) }
      if date.year > count { calendar.years_are_in_order(one, count, date.year - 1) }
      calendar.a_day_has_one_date(other, date, day)
    }
  }
}
