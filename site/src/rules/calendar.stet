// A calendar, and the way from a day's number to its date and back.
import json { Json }
import ./cycle { Cycle, is_leap_year }
import ./year { Month, Year }

must only panic explicitly

// This many days is nearly three trillion of our years, and leaves an Int room for every sum here.
pub const last_day = 999_999_999_999_999

// A number of days from today, which is the first day of Year 1.
pub type Day = Int where 0 <= it <= last_day
pub type YearNumber = Int where 1 <= it <= last_day + 1

// The length of a month, or of a leap.
pub type Days = Int where 1 <= it <= 99, "Choose from 1 to 99 days."
pub const days_limits = (1, 99)

pub data Date { year: YearNumber, month: Month, day: Int }

// In each year of the cycle, `days` more days follow the ordinary month `after`.
pub data Leap is Json { cycle: Cycle, after: Size, days: Days }

// Extra days lengthen the month that they follow, and an extra month has its own name.
pub data Calendar is Json {
  months: List<Days>,
  extra_days: Leap? = none,
  extra_month: Leap? = none,
}
  where 1 <= months.size <= year.max_months
    and fits(extra_days, months.size)
    and fits(extra_month, months.size)

fn fits(leap: Leap?, month_count: Size) -> Bool {
  if leap is some(rule) { rule.after < month_count } else { true }
}

// This is none unless the parts make a calendar.
pub fn from_parts(months: List<Days>, extra_days: Leap?, extra_month: Leap?) -> Calendar? {
  if not (1 <= months.size <= year.max_months) { return none }
  if not (fits(extra_days, months.size) and fits(extra_month, months.size)) { return none }
  Calendar { months, extra_days, extra_month }
}

// What a calendar means, a day at a time. These three share no code with the arithmetic below.
spec fn is_due(leap: Leap, number: Int, month: Month) -> Bool {
  is_leap_year(leap.cycle, number) and month == :ordinary(leap.after)
}

spec fn days_in(calendar: Calendar, number: Int, month: Month) -> Int {
  :ordinary(index) = month else {
    leap = calendar.extra_month else return 0
    return if is_leap_year(leap.cycle, number) { leap.days } else { 0 }
  }

  if index >= calendar.months.size { return 0 }
  calendar.months[index]
    + if calendar.extra_days is some(leap) and is_due(leap, number, month) { leap.days } else { 0 }
}

spec fn day_after(calendar: Calendar, today: Date) -> Date {
  require today.year <= last_day

  if today.day < days_in(calendar, today.year, today.month) {
    return Date { ..today, day: today.day + 1 }
  }

  if calendar.extra_month is some(leap) and is_due(leap, today.year, today.month) {
    return Date { year: today.year, month: :extra, day: 1 }
  }

  // After the extra month, the ordinary ones go on from where they left off.
  last = if today.month is :ordinary(index) { index } else { calendar.extra_month?.after else 0 }
  if last + 1 < calendar.months.size {
    return Date { year: today.year, month: :ordinary(last + 1), day: 1 }
  }

  Date { year: today.year + 1, month: :ordinary(0), day: 1 }
}

// Counts the days that a rule adds to one year.
fn added_in(leap: Leap?, number: Size) -> Int {
  if leap is some(rule) and rule.cycle.has(number) { rule.days } else { 0 }
}

// Counts the days that a rule has added by the end of a year.
fn added_through(leap: Leap?, number: Size) -> Int {
  proved require number <= last_day + 1
  claim 0 <= result <= 99 * number

  if leap is some(rule) { rule.days * rule.cycle.count_through(number) } else { 0 }
}

pub fn Calendar.year(self, number: YearNumber) -> Year {
  claim result.size()
    == @months.sum() + added_in(@extra_days, number) + added_in(@extra_month, number)
  claim result.lengths.size == @months.size
  claim every month: Month { result.length_of(month) == days_in(self, number, month) }
  claim result.extra_at
    == if @extra_month is some(leap) and is_leap_year(leap.cycle, number) {
      leap.after + 1
    } else {
      0
    }

  var lengths: List<year.Length> = @months.map(days => days)
  if @extra_days is some(leap) and leap.cycle.has(number) { lengths[leap.after] += leap.days }
  if @extra_month is some(leap) and leap.cycle.has(number) {
    return Year { lengths, extra_at: leap.after + 1, extra_length: u8(leap.days) }
  }

  Year { lengths }
}

// Counts the days in the first `count` years.
pub fn Calendar.days_in_years(self, count: Size) -> Int {
  proved require count <= last_day + 1
  claim count <= result <= 1386 * count

  count * @months.sum() + added_through(@extra_days, count) + added_through(@extra_month, count)
}

// Counts the days from today to a date, if the calendar has that date.
pub fn Calendar.day_of(self, date: Date) -> Int? {
  claim (result is not none) == (1 <= date.day <= @year(date.year).length_of(date.month))
  claim (result is not none) == (1 <= date.day <= days_in(self, date.year, date.month))

  offset = try @year(date.year).offset_of(date.month, date.day)
  @days_in_years(date.year - 1) + offset
}

pub fn Calendar.date_of(self, day: Day) -> Date {
  // Every day has a date that exists, and that date leads back to the day.
  claim @day_of(result) == day
  claim never panics
  claim terminates

  number = @year_of(day)
  proof years_follow_on(self, number)
  (month, day_of_month) = @year(number).locate(day - @days_in_years(number - 1))
  Date { year: number, month, day: day_of_month }
}

// Halving takes at most 50 steps, and needs no average year, which wouldn't be a whole number.
fn Calendar.year_of(self, day: Day) -> YearNumber {
  claim @days_in_years(result - 1) <= day < @days_in_years(result)

  var ended: Size = 0, unfinished: Size = day + 1
  while unfinished - ended > 1 {
    // Year `ended` is over by that day, and year `unfinished` isn't.
    invariant @days_in_years(ended) <= day < @days_in_years(unfinished)

    middle = (ended + unfinished) / 2
    if @days_in_years(middle) <= day { ended = middle } else { unfinished = middle }
  }

  unfinished
}

// Each year begins on the day after the one before it ends.
pub proof fn years_follow_on(calendar: Calendar, number: YearNumber) {
  claim calendar.days_in_years(number)
    == calendar.days_in_years(number - 1) + calendar.year(number).size()

  if calendar.extra_days is some(leap) { cycle.count_follows_the_rule(leap.cycle, number) }
  if calendar.extra_month is some(leap) { cycle.count_follows_the_rule(leap.cycle, number) }
}

pub proof fn years_are_in_order(calendar: Calendar, earlier: Size, later: Size) {
  require earlier <= later <= last_day + 1
  claim calendar.days_in_years(earlier) <= calendar.days_in_years(later)

  if earlier < later {
    years_follow_on(calendar, later)
    years_are_in_order(calendar, earlier, later - 1)
  }
}

// No day has two dates: any date that leads to a day is the one that the day leads to.
pub proof fn a_day_has_one_date(calendar: Calendar, date: Date, day: Day) {
  require calendar.day_of(date) == day
  claim calendar.date_of(day) == date

  named = calendar.date_of(day)
  years_follow_on(calendar, date.year)
  years_follow_on(calendar, named.year)
  if date.year < named.year { years_are_in_order(calendar, date.year, named.year - 1) }
  if named.year < date.year { years_are_in_order(calendar, named.year, date.year - 1) }
  year.dates_differ_in_offset(
    calendar.year(date.year),
    date.month,
    date.day,
    named.month,
    named.day,
  )
}

// These two fix the date of every day, and so the order of the months and the place of each leap.
pub proof fn today_is_the_first_day(calendar: Calendar) {
  claim calendar.date_of(0) == Date { year: 1, month: :ordinary(0), day: 1 }
}

pub proof fn each_date_follows_the_last(calendar: Calendar, day: Day) {
  require day < last_day
  claim calendar.date_of(day + 1) == day_after(calendar, calendar.date_of(day))

  today = calendar.date_of(day)
  next_date_is_a_day_later(calendar, today, day)
  a_day_has_one_date(calendar, day_after(calendar, today), day + 1)
}

proof fn next_date_is_a_day_later(calendar: Calendar, today: Date, day: Day) {
  require today.year <= last_day and calendar.day_of(today) == day
  claim calendar.day_of(day_after(calendar, today)) == day + 1

  tomorrow = day_after(calendar, today)
  this_year = calendar.year(today.year)
  offset = day - calendar.days_in_years(today.year - 1)

  // Taking the new year apart from the other days keeps this proof quick.
  if tomorrow.year == today.year {
    prove this_year.offset_of(tomorrow.month, tomorrow.day) == offset + 1 by {
      cases today.month == :extra
      cases tomorrow.month == :extra
    }
  } else {
    prove this_year.size() == offset + 1
    prove calendar.year(tomorrow.year).offset_of(tomorrow.month, tomorrow.day) == 0
    years_follow_on(calendar, today.year)
  }
}

// Two calendars that are written differently can't hide it for longer than the longest period.
pub proof fn years_fix_the_calendar(one: Calendar, other: Calendar) {
  require every number in 1..=cycle.longest_period { one.year(number) == other.year(number) }
  claim one == other

  prove one.year(1) == other.year(1)
  prove one.months == other.months

  if one.extra_days is some(leap) { same_leaps_in(one, other, leap.cycle.period) }
  if other.extra_days is some(leap) { same_leaps_in(one, other, leap.cycle.period) }
  if one.extra_month is some(leap) { same_leaps_in(one, other, leap.cycle.period) }
  if other.extra_month is some(leap) { same_leaps_in(one, other, leap.cycle.period) }
  if one.extra_days is some(leap) and other.extra_days is some(other_leap) {
    cycle.leap_years_fix_the_cycle(leap.cycle, other_leap.cycle)
  }

  if one.extra_month is some(leap) and other.extra_month is some(other_leap) {
    cycle.leap_years_fix_the_cycle(leap.cycle, other_leap.cycle)
  }
}

spec fn addition(leap: Leap?, number: Size) -> (Size, Days)? {
  if leap is some(rule) and rule.cycle.has(number) { (rule.after, rule.days) } else { none }
}

proof fn same_leaps_in(one: Calendar, other: Calendar, number: YearNumber) {
  require one.months == other.months and one.year(number) == other.year(number)
  claim addition(one.extra_days, number) == addition(other.extra_days, number)
  claim addition(one.extra_month, number) == addition(other.extra_month, number)
}
