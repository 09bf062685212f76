import ./calendar { Days, Leap, SmallCalendar }
import ./cycle { Cycle }
import ./notebook { replies }
import ./puzzle { Puzzle, PuzzleNumber }
import ./wolf { Wolf }

fn advice_after(secret: Calendar, days: [Day], guess: Calendar) -> Advice {
  advise(replies(secret, days.map(day => :asked(day))), guess)
}

const plain = Calendar { months: [20, 40, 30] }

fn with_leap(period: Int, after: Size) -> Calendar {
  Calendar { ..plain, extra_days: Leap { cycle: Cycle { period }, after, days: 1 } }
}

test "she blames the months between the last right answer and the first wrong one" {
  even = Calendar { months: [30, 30, 30] }
  expect advice_after(plain, [], even) == :measure(1, 45)
  expect advice_after(plain, [45], even) == :resize(0, 0, -10)
  expect advice_after(plain, [55], even) == :lengthen(plain.date_of(55))
  expect advice_after(plain, [45, 100], Calendar { months: [20, 30, 30] }) == :resize(1, 2, 10)
}

test "she doesn't blame one month for a drift of over a year" {
  expect advice_after(plain, [120], Calendar { months: [30, 30, 30] }).question() == 60
}

test "a wild guess doesn't send her past Year 2" {
  expect advice_after(plain, [30], Calendar { months: [20, 99, 99] }) == :measure(2, 87)
}

test "she looks far, closes in on a leap, and tries it out" {
  secret = with_leap(4, 1)
  months: List<Day> = [40, 75, 100]
  expect advice_after(secret, months, plain) == :look_far(1_000_000)
  expect advice_after(secret, months + [5000], plain).question() == 300
  expect advice_after(secret, months + [300, 400], plain).question() == 350
  expect advice_after(secret, months + [300, 350], plain) == :slipped(secret.date_of(300), 1)
  expect advice_after(secret, months + [330], plain) == :missing(secret.date_of(330))

  early = with_leap(4, 0)
  expect advice_after(secret, months + [1_000_000], early).question() == 290
  expect advice_after(secret, months + [290], early) == :misplaced(early.date_of(290))
  expect advice_after(secret, months + [330, 1_000_000], secret) == :all_fit
}

// Gives the months that a player would end up with, and the number of questions that it took.
fn follow_her(secret: Calendar) -> (List<Days>, Int) {
  var guess = Calendar { months: List.filled(secret.months.size, Days(30)) }
  var asked = List<Day>()
  for _ in 0..100 {
    match advice_after(secret, asked, guess) {
      :measure(_, day) | :measure_year(day) => asked.push(day)
      :narrow(_, wrong, day) if wrong.year == 2 => asked.push(day)
      :lengthen(date) => guess.months[index_of(date.month)] = date.day
      :resize(_, last, drift) => guess.months[last] += drift
      else => break
    }
  }

  (guess.months, asked.size)
}

// Only one calendar in fifty makes a question overshoot the year, so this tries them all.
test "following her finds every wolf's months, with at most one question wasted" {
  set_time_limit(120s)
  wolf = each(Wolf.all)
  for number in 1..=9999 {
    secret = Puzzle(wolf, number).calendar
    (months, questions) = follow_her(secret)
    expect months == secret.months and questions <= wolf.month_count() + 1
  }
}

test "she never suggests a question that's been asked" (
  wolf: Wolf,
  number: PuzzleNumber,
  small: SmallCalendar,
  last_month: Days?,
) {
  secret = Puzzle(wolf, number).calendar
  var guess = Calendar { ..small.build(), months: secret.months }
  if last_month is some(days) { guess.months[wolf.month_count() - 1] = days }
  var asked = List<Day>()
  while advice_after(secret, asked, guess).question() is some(day) {
    expect not asked.has(day)
    asked.push(day)
  }
}
