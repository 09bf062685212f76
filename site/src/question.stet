// The question that's being put together, before it's asked.
import ./play
import ./rules/calendar { Date, Day, YearNumber }
import ./rules/year { Month }
import ./words

pub var typed = ""
pub var problem: Text? = none

// The month that was last aimed at. It outlasts a year that lacks it, as a half-typed one may.
var aimed_month: Month? = none

pub live day = words.read_days(@typed)

// The day that's on the player's mind is the feast if it's known, or else the question, or else
// the wolf's last answer.
live day_in_mind = if play.feast is some(feast) {
  Day.of(play.guess.day_of(feast) else play.guess.days_in_years(feast.year - 1))
} else {
  @day else play.latest_reply?.day
}

pub live aim = play.guess.date_of(@day_in_mind else 0)

pub fn aim_at_month(month: Month) { aim_at(@aim.year, month) }

pub fn aim_at_year(number: YearNumber) { aim_at(number, @aimed_month else @aim.month) }

// Asks about the middle of a month, so that a calendar which is a little off still hits it. If the
// year doesn't have that month, its first will do.
fn aim_at(number: YearNumber, wanted: Month) {
  shown = play.guess.year(number)
  month = if shown.length_of(wanted) > 0 { wanted } else { Month.ordinary(0) }
  date = Date { year: number, month, day: shown.length_of(month).ceil_div(2) }
  days = play.guess.day_of(date) else panic("every month has a middle")
  if days > calendar.last_day {
    @problem = "Even a wolf runs out of sun. Aim at a nearer year."
    return
  }

  retype(days.with_commas())
  @aimed_month = wanted
}

pub fn retype(text: Str) {
  @typed = text
  @problem = none
  @aimed_month = none
}

task clear_for_each_game {
  restart on play.game_key

  retype("")
}

pub fn submit() {
  days = @day else {
    @problem = words.days_problem(@typed)
    return
  }

  if play.ask(days) { retype("") }
}
