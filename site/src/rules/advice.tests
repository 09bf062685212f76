import ./calendar { Days, Leap, SmallCalendar }
import ./cycle { Cycle }
import ./game { Move }
import ./invention { AnyCalendar, AnyLeap }
import ./notebook { replies }
import ./puzzle { Puzzle, PuzzleNumber }
import ./wolf { Regular, regulars }

fn advice_after(secret: Calendar, days: [Day], guess: Calendar, wolf: Wolf = :cub) -> Advice {
  advise(wolf, replies(secret, days.map(day => :asked(day))), guess)
}

const plain = Calendar { months: [20, 40, 30] }

fn with_leap(period: Int, after: Size) -> Calendar {
  Calendar { ..plain, extra_days: Leap { cycle: Cycle { period }, after, days: 1 } }
}

test "she blames the months between the last right answer and the first wrong one" {
  even = Calendar { months: [30, 30, 30] }
  expect advice_after(plain, [], even) == :measure(1, 45)
  expect advice_after(plain, [45], even) == :resize(0, 0, -10)
  expect advice_after(plain, [55], even) == :lengthen(plain.date_of(55))
  expect advice_after(plain, [45, 100], Calendar { months: [20, 30, 30] }) == :resize(1, 2, 10)
}

test "she doesn't blame one month for a drift of over a year" {
  expect advice_after(plain, [120], Calendar { months: [30, 30, 30] }).question() == 60
}

test "a wild guess doesn't send her past Year 2" {
  expect advice_after(plain, [30], Calendar { months: [20, 99, 99] }) == :measure(2, 87)
}

test "she looks far, closes in on a leap, and tries it out" {
  secret = with_leap(4, 1)
  months: List<Day> = [40, 75, 100]
  expect advice_after(secret, months, plain) == :look_far(1_000_000)
  expect advice_after(secret, months + [5000], plain).question() == 300
  expect advice_after(secret, months + [300, 400], plain).question() == 350
  expect advice_after(secret, months + [300, 350], plain) == :slipped(secret.date_of(300), 1)
  expect advice_after(secret, months + [330], plain) == :missing(secret.date_of(330))

  early = with_leap(4, 0)
  expect advice_after(secret, months + [1_000_000], early).question() == 290
  expect advice_after(secret, months + [290], early) == :misplaced(early.date_of(290))
  expect advice_after(secret, months + [330, 1_000_000], secret) == :all_fit
}

// Gives the months that a player would end up with, and the number of questions that it took.
fn follow_her(wolf: Wolf, secret: Calendar) -> (List<Days>, Int) {
  var guess = Calendar { months: List.filled(secret.months.size, Days(30)) }
  var asked = List<Day>()
  for _ in 0..300 {
    match advice_after(secret, asked, guess, wolf: wolf) {
      :measure(_, day)
        | :measure_regulars_year(day)
        | :measure_strangers_year(day)
        | :look_nearer(day) => asked.push(day)
      :lengthen(date) => guess.months[index_of(date.month)] = date.day
      :resize(first, last, drift) => {
        // The last month takes as much of the change as a month can.
        var left = drift
        for index in reverse first..=last {
          days = (guess.months[index] + left).clamp(1, 99)
          left -= days - guess.months[index]
          guess.months[index] = days
        }
      }
      else => break
    }
  }

  (guess.months, asked.size)
}

// Only one calendar in fifty makes a question overshoot the year, so this tries them all.
test "following her finds every wolf's months, with at most one question wasted" {
  set_time_limit(120s)
  wolf = each(regulars)
  for number in 1..=9999 {
    secret = Puzzle(wolf, number).calendar
    (months, questions) = follow_her(wolf, secret)
    expect months == secret.months and questions <= wolf.month_count() + 1
  }
}

test "she never suggests a question that's been asked" (
  wolf: Regular,
  number: PuzzleNumber,
  small: SmallCalendar,
  last_month: Days?,
) {
  secret = Puzzle(wolf, number).calendar
  var guess = Calendar { ..small.build(), months: secret.months }
  if last_month is some(days) { guess.months[wolf.month_count() - 1] = days }
  var asked = List<Day>()
  while advice_after(secret, asked, guess, wolf: wolf).question() is some(day) {
    expect not asked.has(day)
    asked.push(day)
  }
}

// Counts a month's days in some year, with those of any extra month that follows it.
fn days_to_next(calendar: Calendar, date: Date) -> Int {
  shown = calendar.year(date.year)
  is_followed = date.month is :ordinary(index) and shown.extra_at == index + 1
  shown.length_of(date.month) + if is_followed { shown.length_of(:extra) } else { 0 }
}

fn days_between(calendar: Calendar, earlier: Date, later: Date) -> Int {
  (some(from), some(to)) = (calendar.day_of(earlier), calendar.day_of(later))
    else panic("she only measures between dates that both calendars have")
  to - from
}

// Judges what she tells the player against the calendar that she never sees.
fn is_true(told: Advice, secret: Calendar, guess: Calendar) -> Bool {
  match told {
    :lengthen(date) =>
      guess.months[index_of(date.month)] < date.day <= secret.months[index_of(date.month)]
    :resize(first, last, drift) =>
      drift != 0 and secret.months[first..=last].sum() - guess.months[first..=last].sum() == drift
    :look_nearer(_) => guess.months != secret.months
    :narrow(right, wrong, _) =>
      guess.day_of(right) == secret.day_of(right) and guess.day_of(wrong) != secret.day_of(wrong)
    :slipped(after, drift) =>
      drift != 0 and days_to_next(secret, after) - days_to_next(guess, after) == drift
    :gap(right, wrong, drift) =>
      drift != 0 and days_between(secret, right, wrong) - days_between(guess, right, wrong) == drift
    :missing(date) => secret.day_of(date) is not none and guess.day_of(date) is none
    :misplaced(date) => secret.date_of(guess.day_of(date) else return false) != date
    :look_far(_) | :try_leap(_, _) | :all_fit => guess.months == secret.months
    :measure(index, _) => guess.months[..index - 1] == secret.months[..index - 1]
    :measure_regulars_year(_) | :measure_strangers_year(_) =>
      guess.months[..guess.months.size - 1] == secret.months[..guess.months.size - 1]
  }
}

type ShortPeriod = Int where 2 <= it <= 10

type Mistake = left_out | place(u8) | length(Days) | period(ShortPeriod) | no_exception

fn with_mistake(leap: Leap?, mistake: Mistake?, month_count: Size) -> Leap? {
  rule = try leap
  match mistake else return rule {
    :left_out => none
    :place(after) => Leap { ..rule, after: Int(after) % month_count }
    :length(days) => Leap { ..rule, days }
    :period(period) => Leap { ..rule, cycle: Cycle { period } }
    :no_exception => Leap { ..rule, cycle: Cycle { period: rule.cycle.period } }
  }
}

test "all that she says of a calendar that's nearly right is true" (
  number: PuzzleNumber,
  last_month: Days?,
  days_mistake: Mistake?,
  month_mistake: Mistake?,
  is_shown: Bool,
) {
  wolf = each(regulars)
  secret = Puzzle(wolf, number).calendar
  var guess = Calendar {
    months: secret.months,
    extra_days: with_mistake(secret.extra_days, days_mistake, wolf.month_count()),
    extra_month: with_mistake(secret.extra_month, month_mistake, wolf.month_count()),
  }

  if last_month is some(days) { guess.months[wolf.month_count() - 1] = days }

  var moves: List<Move> = if is_shown { [:showed(guess)] } else { [] }
  loop {
    told = advise(wolf, replies(secret, moves), guess)
    expect is_true(told, secret, guess)
    moves.push(:asked(told.question() else break))
  }
}

test "she doesn't blame the Stranger's months for a leap in Year 2" {
  leap = Leap { cycle: Cycle { period: 2 }, after: 0, days: 7 }
  (longer, later) =
    (Calendar { ..plain, extra_days: leap }, Calendar { ..plain, extra_month: leap })

  // Year 2 starts on day 90, and the leap takes days 110 to 116.
  (secret, day) = each((longer, 130), (later, 112), (later, 130))
  expect advice_after(secret, [40, 75, day], plain, wolf: :stranger) == :measure_strangers_year(100)
  expect advice_after(secret, [40, 75, 100, 112], plain, wolf: :stranger)
    == :missing(secret.date_of(112))
}

test "following her finds the Stranger's months, however long or short" (drawn: AnyCalendar) {
  var secret = drawn.build()
  if each(none, some(Days(1)), some(Days(99))) is some(days) { secret.months.fill(days) }
  (months, questions) = follow_her(:stranger, secret)
  expect months == secret.months and questions <= 7 * months.size
}

test "she looks far enough to meet the Stranger's rarest leap" {
  long = Calendar { months: List.filled(12, Days(99)) }
  secret = Calendar {
    ..long,
    extra_days: Leap { cycle: Cycle { period: 9999 }, after: 11, days: 1 },
  }

  asked = List.filled_by(12, i => Day(99 * (i + 1))) + [1_000_000]
  :look_far(day) =
    advice_after(secret, asked, long, wolf: :stranger) else panic("she has more to ask")
  expect secret.date_of(day) != long.date_of(day)
}

test "all that she says of the Stranger is true, and she never repeats a question" (
  drawn: AnyCalendar,
  wrong_months: List<(u8, Days)>,
  days_mistake: Mistake?,
  month_mistake: Mistake?,
  made_up: AnyLeap?,
  first_days: List<u16>,
  is_shown: Bool,
) {
  secret = drawn.build()
  count = secret.months.size
  var guess = Calendar {
    months: secret.months,
    extra_days: with_mistake(secret.extra_days, days_mistake, count) else made_up?.build(count),
    extra_month: with_mistake(secret.extra_month, month_mistake, count) else made_up?.build(count),
  }

  // Her advice on the leaps only comes once the months are right.
  if each(true, false) {
    for (index, days) in wrong_months { guess.months[Int(index) % count] = days }
  }

  var moves: List<Move> = first_days.map(day => :asked(Int(day) % (4 * secret.months.sum())))
  if is_shown { moves.push(:showed(guess)) }
  var heard = replies(secret, moves)
  loop {
    told = advise(:stranger, heard, guess)
    expect is_true(told, secret, guess)
    day = told.question() else break
    expect heard.all(answer => answer.day != day)
    heard.push(Heard { day, date: secret.date_of(day) })
    heard.sort_by(answer => answer.day)
  }
}

test "a month of one day doesn't have her creep through a long one" {
  secret = Calendar { months: each<List<Days>>([1, 58], [1, 99], [99, 1, 99, 1]) }
  (months, questions) = follow_her(:stranger, secret)
  expect months == secret.months and questions <= 7 * months.size
}
