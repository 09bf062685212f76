// A wolf's secret calendar and the date of the feast, both invented from a number.
import random { Rng }
import ./calendar { Calendar, Date, Day, Days, Leap }
import ./cycle { Cycle }
import ./wolf { Depth, Regular }

pub type PuzzleNumber = Int where 1 <= it <= 9999, "Choose a number from 1 to 9,999."

// Every exception in a numbered calendar has come up at least once by the earliest feast.
pub const earliest_feast = 400
pub const latest_feast = 999

pub type Puzzle {
  pub readonly calendar: Calendar,
  pub readonly feast: Date,
  pub readonly days_left: Day,
}
  // The feast is on a date that exists, centuries away, and `days_left` counts the days to it.
  claim @calendar.day_of(@feast) == @days_left
  claim 400 <= @feast.year <= 999

pub fn Puzzle.new(wolf: Regular, number: PuzzleNumber) -> Puzzle {
  claim never panics

  var rng = random.stream(number, Int(wolf))
  secret = invent_calendar(edit rng, wolf)
  feast = pick_feast(edit rng, secret)
  days_left = secret.day_of(feast) else panic("the feast was picked from its year's own days")
  Puzzle { calendar: secret, feast, days_left }
}

// Gives the puzzle of a calendar and a feast that a player has chosen, if that feast will do.
pub fn with_feast(calendar: Calendar, feast: Date) -> Puzzle? {
  claim never panics
  claim (result is not none) == (400 <= feast.year <= 999 and calendar.day_of(feast) is not none)
  claim if result is some(made) { made.calendar == calendar and made.feast == feast }

  if not (earliest_feast <= feast.year <= latest_feast) { return none }
  Puzzle { calendar, feast, days_left: try calendar.day_of(feast) }
}

pub fn Puzzle.is_feast(self, day: Day) -> Bool {
  // Just one answer is right, and it's the day for which the wolf would name the feast's date.
  claim if @calendar.date_of(day) returns date { result == (date == @feast) }

  proof calendar.a_day_has_one_date(@calendar, @feast, @days_left)
  day == @days_left
}

fn invent_calendar(edit rng: Rng, wolf: Regular) -> Calendar {
  // Sampling makes the months all different, and keeps the two leap rules out of step.
  months: List<Days> = rng.sample(List.filled_by(25, i => 18 + i), wolf.month_count()).map(n => n)
  periods = rng.sample([3, 4, 5, 6, 7, 8, 9], 2)
  day_count = if wolf == :cub { 1 } else { rng.between(1, 3) }
  month_length = rng.between(8, 16)
  Calendar {
    months,
    extra_days: invent_leap(edit rng, wolf, wolf.extra_days, periods[0], day_count),
    extra_month: invent_leap(edit rng, wolf, wolf.extra_month, periods[1], month_length),
  }
}

fn invent_leap(edit rng: Rng, wolf: Regular, depth: Depth, period: Int, days: Days) -> Leap? {
  skip = period * rng.between(4, 11)
  cycle = match depth {
    :absent => return none
    :cycle => Cycle { period }
    :with_skip => Cycle { period, skip }
    :with_keep => Cycle { period, skip, keep: skip * rng.between(2, 4) }
  }

  Leap { cycle, after: rng.below(wolf.month_count()), days }
}

// The feast is in a year that a leap is due, so that it can matter where the leap goes. It may even
// be on an extra day, or in the extra month.
fn pick_feast(edit rng: Rng, secret: Calendar) -> Date {
  claim 400 <= result.year <= 999
  claim secret.day_of(result) is not none

  period = (secret.extra_month else secret.extra_days)?.cycle.period else 1
  due = List
    .filled_by(latest_feast + 1, i => i)
    .filter(i => i >= earliest_feast and i % period == 0)
  number = rng.choice(due) else earliest_feast
  feast_year = secret.year(number)
  (month, day) = feast_year.locate(rng.below(feast_year.size()))
  Date { year: number, month, day }
}
