import ./calendar { Days, Leap, last_day, sample }
import ./cycle { Cycle }
import ./puzzle { Puzzle, PuzzleNumber }
import ./wolf { Regular }

fn note_on(day: Day, guess: Calendar) -> Note {
  compare(Heard { day, date: sample.date_of(day) }, guess)
}

test "a drift is the days that are missing, or the days too many" {
  expect note_on(40, Calendar { months: [30, 30, 30] }).drift == 1
  expect note_on(60, Calendar { months: [30, 31, 30] }).drift == -2
  expect note_on(60, sample).agrees()
}

test "a date that the player's calendar lacks has no drift" {
  expect note_on(30, Calendar { months: [30, 30, 30] }).drift is none
  expect note_on(189, Calendar { months: sample.months }).drift is none
}

test "the pace is in whichever unit makes it at least one" {
  // In 72 years, the sample has 30 extra days, and 160 days of extra months.
  expect note_on(5878, Calendar { ..sample, extra_days: none }).pace() == :years_a_day(240)
  expect note_on(5878, Calendar { months: sample.months }).pace() == :days_a_year(264)
  expect note_on(5878, sample).pace() is none
  expect note_on(80, Calendar { months: [30, 30, 30] }).pace() is none

  // Day 158 begins Year 3, which is the first to have a pace.
  expect note_on(158, Calendar { months: [30, 30, 30] }).pace() == :days_a_year(1100)
}

test "a day that's both asked and shown is noted once" {
  moves: List<Move> = [
    :asked(90),
    :showed(Calendar { months: [30, 30, 30] }),
    :asked(30),
    :showed(sample),
  ]
  expect replies(sample, moves).map(heard => heard.day) == [29, 30, 90]
}

test "the shortest and the longest years can be compared on the furthest day" (
  wolf: Regular,
  number: PuzzleNumber,
) {
  leap = Leap { cycle: Cycle { period: 2 }, after: 0, days: 99 }
  longest = Calendar { months: List.filled(12, Days(99)), extra_days: leap, extra_month: leap }
  heard = reply(Puzzle(wolf, number).calendar, :asked(last_day)) else panic("he always answers")
  note = compare(heard, each(Calendar { months: [1] }, longest))
  expect not note.agrees() and (note.pace() is none) == (note.drift is none)
}
