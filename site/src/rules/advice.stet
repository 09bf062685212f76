// What the old ewe would do next. She reads the notebook, and never sees the wolf's calendar.
import ./calendar { Calendar, Date, Day }
import ./notebook { Heard, Note, compare }
import ./wolf { Wolf }
import ./year { Month }

// A wolf's exceptions have come round many times by this day. The Stranger's may take 9,999 years.
fn far_day(wolf: Wolf) -> Day {
  if wolf == :stranger { 100_000_000 } else { 1_000_000 }
}

// No regular has a month as long as this.
const long_month = 45

pub type Advice =
  | measure(month: Size, day: Day)
  | measure_regulars_year(day: Day)
  | measure_strangers_year(day: Day)
  | lengthen(date: Date)
  | resize(first: Size, last: Size, drift: Int)
  | look_nearer(day: Day)
  | look_far(day: Day)
  | narrow(right: Date, wrong: Date, day: Day)
  | slipped(after: Date, drift: Int)
  | gap(right: Date, wrong: Date, drift: Int)
  | missing(date: Date)
  | misplaced(date: Date)
  | try_leap(date: Date, day: Day)
  | all_fit

// The question that the advice suggests, if it has one.
pub fn Advice.question(self) -> Day? {
  match self {
    :measure(_, day)
      | :measure_regulars_year(day)
      | :measure_strangers_year(day)
      | :look_nearer(day)
      | :look_far(day)
      | :narrow(_, _, day)
      | :try_leap(_, day) => day
    else => none
  }
}

// The answers have to be in order, nearest first.
pub fn advise(wolf: Wolf, heard: [Heard], guess: Calendar) -> Advice {
  plain = Calendar { months: guess.months }
  first = if wolf == :stranger {
    about_strangers_months(heard, plain)
  } else {
    about_regulars_months(heard, plain)
  }

  first else about_drift(heard, guess) else about_untried(heard, guess, far_day(wolf))
}

// No regular has a leap in the first two years, so those show the months alone.
fn about_regulars_months(heard: [Heard], plain: Calendar) -> Advice? {
  early = heard.filter(answer => answer.date.year <= 2)
  if first_slip(early, plain) is some((right, wrong)) {
    drift = wrong.drift else return :lengthen(wrong.theirs)
    (first, next) = (index_of(right.date.month), index_of(wrong.theirs.month))
    if wrong.theirs.year == right.date.year { return :resize(first, next - 1, drift) }

    // Past the new year, the first months have come round again, and are only clear of blame if
    // they've been measured.
    if is_measured(early, next) { return :resize(first, plain.months.size - 1, drift) }
    return :look_nearer((right.day + wrong.day) / 2)
  }

  for index in 1..plain.months.size {
    if not is_measured(early, index) { return :measure(index, day_after(plain, index - 1)) }
  }

  if early.any(answer => answer.date.year == 2) { return none }
  :measure_regulars_year(day_after(plain, plain.months.size - 1))
}

// Aims at the middle of the next month. A wild guess at either length is reined in, or the answer
// could land beyond Year 2 and teach nothing.
fn day_after(plain: Calendar, index: Size) -> Day {
  next = plain.months[(index + 1) % plain.months.size]
  plain.months[..index].sum() + min(plain.months[index], long_month) + min(next, long_month) / 2
}

// Says whether it's known on which day of the year a month starts.
fn is_measured(heard: [Heard], index: Size) -> Bool {
  index == 0 or heard.any(answer => answer.date.year == 1 and answer.date.month == :ordinary(index))
}

fn index_of(month: Month) -> Size {
  :ordinary(index) = month else panic("she only measures years that have no extra month")
  index
}

// The Stranger may leap as soon as the first month of Year 2 ends. So she only trusts the days on
// which the months start up to that one, which is counted as if it were one more month of Year 1.
fn about_strangers_months(heard: [Heard], plain: Calendar) -> Advice? {
  count = plain.months.size
  var measured: Size = 0
  for answer in heard {
    place = early_place(answer.date, count) else break
    if place < count and answer.date.day > plain.months[place] { return :lengthen(answer.date) }
    drift = month_start(answer) - plain.months[..place].sum()
    if drift != 0 { return :resize(measured, place - 1, drift) }
    measured = place
  }

  for place in 1..=count {
    if heard.any(answer => early_place(answer.date, count) == place) { continue }
    day = day_to_find(heard, plain, place)
    return if place < count { :measure(place, day) } else { :measure_strangers_year(day) }
  }

  none
}

fn early_place(date: Date, month_count: Size) -> Size? {
  if date.year == 1 { return index_of(date.month) }
  if date.year == 2 and date.month == :ordinary(0) { month_count } else { none }
}

fn month_start(answer: Heard) -> Int { answer.day - answer.date.day + 1 }

// Aims at the middle of a month that no answer has hit. If the answers show that it starts sooner
// than that, this halves the days on which it could.
fn day_to_find(heard: [Heard], plain: Calendar, place: Size) -> Day {
  start = plain.months[..place].sum()

  // If the month before has only been lengthened to fit an answer, it may run on to 99 days.
  may_run_on = heard.any(answer => answer.day == start - 1)
  room = if may_run_on {
    99 - plain.months[place - 1]
  } else {
    plain.months[place % plain.months.size]
  }

  aim = start + room / 2
  var earliest = place, latest = aim
  for answer in heard {
    if early_place(answer.date, plain.months.size) is some(other) and other < place {
      earliest = answer.day + 1
    } else {
      // No year is shorter than the first.
      latest = min(latest, month_start(answer) - 1)
      latest = min(latest, month_start(answer) / max(1, answer.date.year - 1))
    }
  }

  if latest == aim { aim } else { (earliest + latest) / 2 }
}

// Finds the first answer that a calendar gets wrong, and the one before it. Today is always right.
fn first_slip(heard: [Heard], guess: Calendar) -> (Heard, Note)? {
  var right = Heard { day: 0, date: guess.date_of(0) }
  for answer in heard {
    note = compare(answer, guess)
    if not note.agrees() { return (right, note) }
    right = answer
  }

  none
}

fn about_drift(heard: [Heard], guess: Calendar) -> Advice? {
  (right, wrong) = try first_slip(heard, guess)
  drift = wrong.drift else return :missing(wrong.theirs)

  // The player's calendar is still in its first leap, and the wolf's has moved on.
  if drift < 0 and first_leaps(guess).has(wrong.ours) { return :misplaced(wrong.ours) }

  // The month after the right answer is as close as the two need to be.
  month_length = guess.year(right.date.year).length_of(right.date.month)
  next_month = right.day - right.date.day + 1 + month_length
  if wrong.day == right.day + 1 or wrong.day - drift - wrong.theirs.day + 1 == next_month {
    // An extra month may be elsewhere in the wolf's year, with whole months between the two dates.
    if right.date.month == :extra or wrong.theirs.month == :extra {
      return :gap(right.date, wrong.theirs, drift)
    }

    return :slipped(right.date, drift)
  }

  // Most leaps come early, so creep up on a distant answer rather than jump halfway to it.
  :narrow(right.date, wrong.theirs, min((right.day + wrong.day) / 2, 3 * right.day))
}

// With every answer agreeing, what's left is to try the parts that no answer has touched.
fn about_untried(heard: [Heard], guess: Calendar, far: Day) -> Advice {
  if heard.all(answer => answer.day < far) { return :look_far(far) }
  date = first_leaps(guess).first_where(date => heard.all(answer => answer.date != date))
    else return :all_fit
  :try_leap(date, guess.day_of(date) else panic("a cycle's first year is a leap year"))
}

// Lists the last day that each rule adds in its first leap year.
fn first_leaps(guess: Calendar) -> List<Date> {
  var dates = List<Date>()
  if guess.extra_days is some(leap) {
    day = guess.months[leap.after] + leap.days
    dates.push(Date { year: leap.cycle.period, month: :ordinary(leap.after), day })
  }

  if guess.extra_month is some(leap) {
    dates.push(Date { year: leap.cycle.period, month: :extra, day: leap.days })
  }

  dates
}
