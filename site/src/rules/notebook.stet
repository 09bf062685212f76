// What the wolf has said, set beside what the player's calendar says.
import ./calendar { Calendar, Date, Day }
import ./game { Move }
import ./parting { first_parting }

// A date that the wolf has named.
pub data Heard { day: Day, date: Date }

// A positive drift is the days that the player's calendar is short of, by the wolf's date. There's
// none if it doesn't have that date at all.
pub data Note { day: Day, theirs: Date, ours: Date, drift: Int? }

// The wolf answers a calendar with the first day that it gets wrong, if there's one.
pub fn reply(secret: Calendar, move: Move) -> Heard? {
  day = match move {
    :asked(day) => day
    :showed(shown) => try first_parting(secret, shown)
  }

  Heard { day, date: secret.date_of(day) }
}

// Lists each day once, nearest first. A parting also vouches for the day before it, which keeps the
// ewe from looking for the trouble any earlier.
pub fn replies(secret: Calendar, moves: [Move]) -> List<Heard> {
  var days = Set<Day>()
  for move in moves {
    answer = reply(secret, move) else continue
    days.add(answer.day)
    if move is :showed(_) { days.add(answer.day - 1) }
  }

  var heard = List<Heard>()
  for day in days { heard.push(Heard { day, date: secret.date_of(day) }) }
  heard.sorted_by(answer => answer.day)
}

pub fn compare(heard: Heard, guess: Calendar) -> Note {
  // A note shows no drift exactly when the two dates are the same.
  claim (result.drift == 0) == (result.ours == result.theirs)

  proof if guess.day_of(heard.date) == heard.day {
    calendar.a_day_has_one_date(guess, heard.date, heard.day)
  }

  drift = if guess.day_of(heard.date) is some(day) { some(heard.day - day) } else { none }
  Note { day: heard.day, theirs: heard.date, ours: guess.date_of(heard.day), drift }
}

pub fn Note.agrees(self) -> Bool { @drift == 0 }

// How fast a drift has built up, rounded to hundredths so that it needs no fractions.
pub type Pace = days_a_year(hundredths: Int) | years_a_day(hundredths: Int)

// A drift in the first two years comes from the months, so it has no pace worth telling.
pub fn Note.pace(self) -> Pace? {
  days = (try @drift).abs()
  years = @theirs.year - 1
  if days == 0 or years < 2 { return none }
  if days >= years {
    :days_a_year(hundredths(days, years))
  } else {
    :years_a_day(hundredths(years, days))
  }
}

fn hundredths(amount: Int, divisor: Int) -> Int {
  Int((i128(amount) * 100 + divisor / 2) / divisor)
}
