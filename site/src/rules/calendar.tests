// Years have 31 + 28 + 20 = 79 days. The second month gains 2 in years 4, 8, 16, 20, 24, 28 …, and
// a month of 10 follows the first in years 3, 6, 12, 15 …
pub const sample = Calendar {
  months: [31, 28, 20],
  extra_days: Leap { cycle: Cycle { period: 4, skip: 12, keep: 24 }, after: 1, days: 2 },
  extra_month: Leap { cycle: Cycle { period: 3, skip: 9 }, after: 0, days: 10 },
}

// Generated calendars are kept small, so that a walk through their days meets every exception.
type Few = Int where 1 <= it <= 3

pub data SmallLeap { period: Few, skip: Few, keep: Few, after: u8, days: Few }

pub data SmallCalendar { months: List<Few>, extra_days: SmallLeap?, extra_month: SmallLeap? }
  where 1 <= months.size <= 3

fn SmallLeap.build(self, month_count: Size) -> Leap {
  period = @period + 1
  var cycle = Cycle { period }
  if @skip > 1 { cycle.skip = period * @skip }
  if @skip > 1 and @keep > 1 { cycle.keep = period * @skip * @keep }
  Leap { cycle, after: Int(@after) % month_count, days: @days }
}

pub fn SmallCalendar.build(self) -> Calendar {
  Calendar {
    months: @months.map(days => days),
    extra_days: @extra_days?.build(@months.size),
    extra_month: @extra_month?.build(@months.size),
  }
}

fn plain_leap_days(leap: Leap?, number: Int, month: Int) -> Int {
  rule = leap else return 0
  var is_leap = number % rule.cycle.period == 0
  if rule.cycle.skip is some(skip) and number % skip == 0 { is_leap = false }
  if rule.cycle.keep is some(keep) and number % keep == 0 { is_leap = true }
  if is_leap and rule.after == month { rule.days } else { 0 }
}

// A slow model, which writes out every date in turn and shares no code with the calendar.
pub fn written_out(calendar: Calendar, years: Int) -> List<Date> {
  var dates = List<Date>()
  for number in 1..=years {
    for index, length in calendar.months {
      for day in 1..=length + plain_leap_days(calendar.extra_days, number, index) {
        dates.push(Date { year: number, month: :ordinary(index), day })
      }

      for day in 1..=plain_leap_days(calendar.extra_month, number, index) {
        dates.push(Date { year: number, month: :extra, day })
      }
    }
  }

  dates
}

test "dates that were worked out by hand" {
  expect sample.date_of(0) == Date { year: 1, month: :ordinary(0), day: 1 }
  expect sample.date_of(78) == Date { year: 1, month: :ordinary(2), day: 20 }
  expect sample.date_of(79) == Date { year: 2, month: :ordinary(0), day: 1 }
  expect sample.date_of(189) == Date { year: 3, month: :extra, day: 1 }
  expect sample.date_of(199) == Date { year: 3, month: :ordinary(1), day: 1 }
  expect sample.date_of(307) == Date { year: 4, month: :ordinary(1), day: 30 }

  // In 72 years there are 18 - 6 + 3 pairs of extra days, and 24 - 8 extra months.
  expect sample.date_of(5878) == Date { year: 73, month: :ordinary(0), day: 1 }
}

test "a date that doesn't exist has no number" {
  expect sample.day_of(Date { year: 12, month: :ordinary(1), day: 29 }) is none
  expect sample.day_of(Date { year: 9, month: :extra, day: 1 }) is none
  expect sample.day_of(Date { year: 1, month: :ordinary(3), day: 1 }) is none
  expect sample.day_of(Date { year: 1, month: :ordinary(0), day: 0 }) is none
}

test "our own calendar agrees with a known span" {
  ours = Calendar {
    months: [31, 28, 31, 30, 31, 30, 31, 31, 30, 31, 30, 31],
    extra_days: Leap { cycle: Cycle { period: 4, skip: 100, keep: 400 }, after: 1, days: 1 },
  }

  expect ours.date_of(719_162) == Date { year: 1970, month: :ordinary(0), day: 1 }
}

test "the furthest day is exact" {
  // This is 170,125,893,160 rounds of 72 years, and then 5,519 days. The first 67 years take 5,469.
  expect sample.date_of(last_day)
    == Date { year: 170_125_893_160 * 72 + 68, month: :ordinary(1), day: 20 }
}

test "every day matches the calendar when it's written out" (small: SmallCalendar) {
  calendar = small.build()
  for day, date in written_out(calendar, 40) {
    expect calendar.date_of(day) == date
    expect calendar.day_of(date) == day
  }
}
