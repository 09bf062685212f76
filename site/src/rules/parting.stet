// The first day on which two calendars disagree.
import ./calendar { Calendar, Date, Day, YearNumber }
import ./cycle
import ./year { Month, Year }

// A proof can't rule out running out of memory, so this is about the calls that return.
pub spec fn agree_on(one: Calendar, other: Calendar, day: Day) -> Bool {
  if one.date_of(day) returns date {
    if other.date_of(day) returns other_date { date == other_date }
  }
}

// Calendars that are written differently always part, so this is none only for identical ones.
pub fn first_parting(one: Calendar, other: Calendar) -> Day? {
  claim never panics
  claim terminates
  claim (result is none) == (one == other)
  claim if result is some(day) { day >= 1 and one.date_of(day) != other.date_of(day) }
  claim if result is some(day) {
    every earlier: Day { earlier >= day or agree_on(one, other, earlier) }
  }

  if one == other { return none }

  // Whole years are much quicker to compare than days, so skip those that are alike.
  alike = years_alike(one, other)
  var day: Day = one.days_in_years(alike)
  prove every earlier: Day { earlier >= day or agree_on(one, other, earlier) } by {
    like_years_have_like_dates(one, other, alike, earlier)
  }

  // The dates have to differ by the day after that year ends, so the search is short.
  proof like_years_have_like_dates(one, other, alike, 0)
  proof calendar.years_follow_on(one, alike + 1)
  spec first = one.days_in_years(alike)
  spec last = one.days_in_years(alike + 1)
  while one.date_of(day) == other.date_of(day) {
    invariant first <= day <= last

    // No parting has been passed over.
    invariant every earlier: Day { earlier >= day or agree_on(one, other, earlier) }
    invariant were_compared(one, other, first, day - 1)
    decreases last - day

    proof if day == last { like_dates_have_like_years(one, other, alike + 1) }
    day += 1
  }

  proof calendar.today_is_the_first_day(one)
  proof calendar.today_is_the_first_day(other)
  day
}

// Counts the years before the first whose months differ.
fn years_alike(one: Calendar, other: Calendar) -> Size {
  proved require one != other
  claim never panics
  claim one.year(result + 1) != other.year(result + 1)
  claim result < cycle.longest_period
  claim every number in 1..=result { one.year(number) == other.year(number) }

  for number in 1..=cycle.longest_period {
    if one.year(number) != other.year(number) { return number - 1 }
  }

  proof calendar.years_fix_the_calendar(one, other)
  panic("different months show in Year 1, and a different rule by the end of its longest period")
}

proof fn like_years_have_like_dates(one: Calendar, other: Calendar, count: Size, day: Day) {
  require count <= cycle.longest_period
  require every number in 1..=count { one.year(number) == other.year(number) }
  claim one.days_in_years(count) == other.days_in_years(count)
  claim if day < one.days_in_years(count) { agree_on(one, other, day) }

  if count > 0 {
    like_years_have_like_dates(one, other, count - 1, day)
    calendar.years_follow_on(one, count)
    if one.days_in_years(count - 1) <= day < one.days_in_years(count) {
      date = one.date_of(day)
      if date.year < count { calendar.years_are_in_order(one, date.year, count - 1) }
      if date.year > count { calendar.years_are_in_order(one, count, date.year - 1) }
      calendar.a_day_has_one_date(other, date, day)
    }
  }
}

// Unlike `agree_on`, this says that the calls did return.
spec fn were_compared(one: Calendar, other: Calendar, first: Int, last: Int) -> Bool {
  every day: Day {
    if first <= day <= last {
      one.date_of(day) returns _ and other.date_of(day) returns _ and agree_on(one, other, day)
    }
  }
}

// If two calendars agree on every day of a year, and on the day after it, the year is the same.
proof fn like_dates_have_like_years(one: Calendar, other: Calendar, number: YearNumber) {
  require number <= cycle.longest_period
  require one.days_in_years(number - 1) == other.days_in_years(number - 1)
  require were_compared(one, other, one.days_in_years(number - 1), one.days_in_years(number))
  claim one.year(number) == other.year(number)

  // The other's year can't run on, since it agrees that the next has begun.
  calendar.years_follow_on(one, number)
  date_carries_over(one, other, number, Date { year: number + 1, month: :ordinary(0), day: 1 })
  prove other.days_in_years(number) == one.days_in_years(number)

  (ours, theirs) = (one.year(number), other.year(number))
  prove every month: Month {
    has_month_of(theirs, ours, month) and has_month_of(ours, theirs, month)
  } by {
    month_carries_over(one, other, number, month)
    month_carries_over(other, one, number, month)
  }

  prove ours.length_of(:extra) == theirs.length_of(:extra)
  year.months_fix_the_year(ours, theirs)
}

// Says that a year has all of another's days of some month, and in the same place.
spec fn has_month_of(this: Year, other: Year, month: Month) -> Bool {
  if other.length_of(month) > 0 {
    this.length_of(month) >= other.length_of(month)
      and this.offset_of(month, 1) == other.offset_of(month, 1)
  }
}

proof fn month_carries_over(one: Calendar, other: Calendar, number: YearNumber, month: Month) {
  require number <= cycle.longest_period
  require one.days_in_years(number - 1) == other.days_in_years(number - 1)
  require were_compared(one, other, one.days_in_years(number - 1), one.days_in_years(number))
  claim has_month_of(other.year(number), one.year(number), month)

  calendar.years_follow_on(one, number)
  length = one.year(number).length_of(month)
  if length > 0 {
    date_carries_over(one, other, number, Date { year: number, month, day: length })
  }
}

proof fn date_carries_over(one: Calendar, other: Calendar, number: YearNumber, date: Date) {
  require number <= cycle.longest_period
  require were_compared(one, other, one.days_in_years(number - 1), one.days_in_years(number))
  require one.day_of(date) is some(day)
    and one.days_in_years(number - 1) <= day <= one.days_in_years(number)
  claim other.day_of(date) == one.day_of(date)

  if one.day_of(date) is some(day) { calendar.a_day_has_one_date(one, date, day) }
}
