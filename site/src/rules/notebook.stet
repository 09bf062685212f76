// What the wolf has said, set beside what the player's calendar says.
import ./calendar { Calendar, Date, Day }
import ./game { Move }
import ./parting { agree_on, first_parting }

// A date that the wolf has named.
pub data Heard { day: Day, date: Date }

// A positive drift is the days that the player's calendar is short of, by the wolf's date. There's
// none if it doesn't have that date at all.
pub data Note { day: Day, theirs: Date, ours: Date, drift: Int? }

// The wolf answers a calendar with the first day that it gets wrong, if there's one.
pub fn reply(secret: Calendar, move: Move) -> Heard? {
  claim never panics
  claim terminates

  // The wolf never lies, and is only silent about his own calendar.
  claim if result is some(heard) { secret.day_of(heard.date) == heard.day }
  claim (result is none) == (move == :showed(secret))
  claim if move is :asked(day) { result?.day == day }
  claim if move is :showed(shown) and result is some(heard) {
    heard.day >= 1
      and shown.date_of(heard.day) != heard.date
      and every earlier: Day { earlier >= heard.day or agree_on(secret, shown, earlier) }
  }

  day = match move {
    :asked(day) => day
    :showed(shown) => try first_parting(secret, shown)
  }

  Heard { day, date: secret.date_of(day) }
}

// Says whether a move entitles the player to the date of a day.
spec fn earns(secret: Calendar, move: Move, day: Day) -> Bool {
  reply(secret, move) is some(heard)
    and (day == heard.day or (move is :showed(_) and day == heard.day - 1))
}

// Lists each day once, nearest first. A parting also vouches for the day before it, which keeps the
// ewe from looking for the trouble any earlier.
pub fn replies(secret: Calendar, moves: [Move]) -> List<Heard> {
  claim never panics

  // The notebook has the wolf's own dates, for just those days that the player has paid for.
  claim every heard in result { secret.day_of(heard.date) == heard.day }
  claim every day: Day {
    (any heard in result { heard.day == day }) == (any move in moves { earns(secret, move, day) })
  }

  claim every i in 1..result.size { result[i - 1].day < result[i].day }

  var days = Set<Day>()
  for done, move in moves {
    invariant every day: Day {
      days.has(day) == (any made in moves[..done] { earns(secret, made, day) })
    }

    answer = reply(secret, move) else continue
    days.add(answer.day)
    if move is :showed(_) { days.add(answer.day - 1) }
  }

  var heard = List<Heard>()
  for day in days {
    invariant every noted: Day {
      heard.count(answer => answer.day == noted)
        == if days.has(noted) and not _rest.has(noted) { 1 } else { 0 }
    }

    heard.push(Heard { day, date: secret.date_of(day) })
  }

  // No day comes twice, so sorting leaves no ties.
  prove heard.all_distinct(answer => answer.day)
  heard.sorted_by(answer => answer.day)
}

pub fn compare(heard: Heard, guess: Calendar) -> Note {
  // A note shows no drift exactly when the two dates are the same.
  claim (result.drift == 0) == (result.ours == result.theirs)
  claim result.agrees() == (result.ours == result.theirs)
  claim result.day == heard.day and result.theirs == heard.date
  claim guess.day_of(result.ours) == heard.day

  // The player's calendar reaches the wolf's date `drift` days too soon.
  claim if result.drift is some(days) {
    guess.day_of(heard.date) is some(day) and day + days == heard.day
  } else {
    guess.day_of(heard.date) is none
  }

  claim never panics

  proof if guess.day_of(heard.date) == heard.day {
    calendar.a_day_has_one_date(guess, heard.date, heard.day)
  }

  drift = if guess.day_of(heard.date) is some(day) { some(heard.day - day) } else { none }
  Note { day: heard.day, theirs: heard.date, ours: guess.date_of(heard.day), drift }
}

pub fn Note.agrees(self) -> Bool { @drift == 0 }

// How fast a drift has built up, rounded to hundredths so that it needs no fractions.
pub type Pace = days_a_year(hundredths: Int) | years_a_day(hundredths: Int)

// The first two years are too few for a drift to have a pace worth telling.
pub fn Note.pace(self) -> Pace? {
  days = (try @drift).abs()
  years = @theirs.year - 1
  if days == 0 or years < 2 { return none }
  if days >= years {
    :days_a_year(hundredths(days, years))
  } else {
    :years_a_day(hundredths(years, days))
  }
}

fn hundredths(amount: Int, divisor: Int) -> Int {
  Int((i128(amount) * 100 + divisor / 2) / divisor)
}
