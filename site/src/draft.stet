// The workshop's draft. It keeps all that's typed as it was typed, so nothing is ever corrected.
import json { Json }
import unicode
import ./calendar_field { CalendarField, read_length, read_period }
import ./rules/calendar { Calendar, Date, Leap, YearNumber }
import ./rules/cycle { Cycle, Period, is_exception_to }
import ./rules/game { Game }
import ./rules/invention { Invention, Par, fewest_months, invent }
import ./rules/names { NameProblem, Names }
import ./rules/puzzle { Puzzle, earliest_feast, latest_feast }
import ./rules/sheet { Misfit, RuleKind }
import ./rules/year { Month, max_months }
import ./words { read_days }

pub data MonthDraft { name: Text, days: Text }

// As on the sheet, a rule does nothing until it has a period. It has no place once the month that
// it followed has been removed.
pub data RuleDraft { days: Text, after: Size?, period: Text = "", skip: Text = "", keep: Text = "" }

pub data Draft is Json {
  months: List<MonthDraft>,
  extra_name: Text,
  extra_days: RuleDraft,
  extra_month: RuleDraft,
  feast_day: Text,
  feast_month: Month?,
  feast_year: Text,
  par: Text,
}
  where fewest_months <= months.size <= max_months
    and (extra_days.after else 0) < months.size
    and (extra_month.after else 0) < months.size
    and not (feast_month is some(:ordinary(index)) and index >= months.size)

pub fn Draft.new() -> Draft {
  Draft {
    months: [
      MonthDraft { name: "Thaw", days: "28" },
      MonthDraft { name: "Bloom", days: "35" },
      MonthDraft { name: "Harvest", days: "31" },
    ],
    extra_name: "Moon",
    extra_days: RuleDraft { days: "1", after: 0 },
    extra_month: RuleDraft { days: "10", after: 0 },
    feast_day: "1",
    feast_month: Month.ordinary(0),
    feast_year: "500",
    par: "20",
  }
}

// Writes out a game's puzzle as a draft. That tells all of it, so the game has to be over.
pub fn copy_of(played: Game) -> Draft? {
  // A copy never gives away a game that's still to be answered.
  claim (result is not none) == (played.stage is :answered(_))

  // Left unedited, it's the game's own puzzle. The prover can't judge a regular's names, so a test
  // does.
  claim if result is some(draft) and played.names().are_allowed() {
    is_draft_of(draft, played.names(), played.par(), played.puzzle())
  }

  written_out(played.names(), played.par(), try played.solution())
}

spec fn is_draft_of(draft: Draft, called: Names, par: Par, secret: Puzzle) -> Bool {
  if draft.invention() returns found {
    found is some(made) and made.names == called and made.par == par and made.puzzle() == secret
  }
}

fn written_out(called: Names, par: Par, solved: Puzzle) -> Draft {
  require 2 <= called.months.size == solved.calendar.months.size
  claim if called.are_allowed() { is_draft_of(result, called, par, solved) }

  (secret, feast) = (solved.calendar, solved.feast)
  draft = Draft {
    months: List.filled_by(secret.months.size, i => MonthDraft {
      name: called.months[i],
      days: "{secret.months[i]}",
    }),
    extra_name: called.extra,
    extra_days: written_rule(secret.extra_days) else Draft().extra_days,
    extra_month: written_rule(secret.extra_month) else Draft().extra_month,
    feast_day: "{feast.day}",
    feast_month: feast.month,
    feast_year: "{feast.year}",
    par: "{par}",
  }

  proof a_calendar_reads_back(draft, secret)
  proof words.a_number_reads_back(feast.day)
  proof words.a_number_reads_back(feast.year)
  proof words.a_number_reads_back(par)
  prove if called.are_allowed() and draft.names() returns found { found == called }
  draft
}

fn written_rule(leap: Leap?) -> RuleDraft? {
  used = try leap
  RuleDraft {
    days: "{used.days}",
    after: used.after,
    period: "{used.cycle.period}",
    skip: written_exception(used.cycle.skip),
    keep: written_exception(used.cycle.keep),
  }
}

fn written_exception(period: Period?) -> Text {
  if period is some(years) { "{years}" } else { "" }
}

// A field of the workshop that's typed in.
pub type DraftField = name(Month) | calendar(CalendarField) | feast_day | feast_year | par

pub fn Draft.rule(self, kind: RuleKind) -> edit RuleDraft {
  if kind == :extra_days { @extra_days } else { @extra_month }
}

pub fn Draft.text(self, field: DraftField) -> edit Text {
  match field {
    :name(:ordinary(index)) => @months[index].name
    :name(:extra) => @extra_name
    :calendar(:month(index)) => @months[index].days
    :calendar(:length(kind)) => @rule(kind).days
    :calendar(:period(kind)) => @rule(kind).period
    :calendar(:skip(kind)) => @rule(kind).skip
    :calendar(:keep(kind)) => @rule(kind).keep
    :feast_day => @feast_day
    :feast_year => @feast_year
    :par => @par
  }
}

pub fn Draft.place_rule(edit self, kind: RuleKind, after: Size) {
  if kind == :extra_days { @extra_days.after = after } else { @extra_month.after = after }
}

pub fn Draft.add_month(edit self) {
  @months.push(MonthDraft { name: @names().unused_from(@months.size + 1), days: "30" })
}

// The leaps and the feast stay with their own months, and aren't moved to another if that one goes.
pub fn Draft.remove_month(edit self, removed: Size) {
  self = Draft {
    ..self,
    months: @months[..removed] + @months[removed + 1..],
    extra_days: RuleDraft { ..@extra_days, after: place_without(@extra_days.after, removed) },
    extra_month: RuleDraft { ..@extra_month, after: place_without(@extra_month.after, removed) },
    feast_month: if @feast_month is some(:ordinary(index)) {
      place_without(index, removed).map(place => Month.ordinary(place))
    } else {
      @feast_month
    },
  }
}

fn place_without(place: Size?, removed: Size) -> Size? {
  index = try place
  if index == removed { none } else if index > removed { index - 1 } else { index }
}

pub fn Draft.names(self) -> Names {
  Names {
    months: @months.map(month => Text(unicode.trim(month.name))),
    extra: unicode.trim(@extra_name),
  }
}

// Says that a leap is just what was typed, with no exception left out.
spec fn is_typed_in(leap: Leap?, rule: RuleDraft) -> Bool {
  used = leap else return rule.period.is_blank() and rule.skip.is_blank() and rule.keep.is_blank()
  read_days(rule.days) == used.days
    and rule.after == used.after
    and read_days(rule.period) == used.cycle.period
    and (if used.cycle.skip is some(skip) {
      read_days(rule.skip) == skip
    } else {
      rule.skip.is_blank()
    })
    and (if used.cycle.keep is some(keep) {
      read_days(rule.keep) == keep
    } else {
      rule.keep.is_blank()
    })
}

// This is some(none) for a rule that isn't in use, and none for one that has a mistake.
pub fn RuleDraft.leap(self) -> Leap?? {
  claim if result is some(leap) { is_typed_in(leap, self) }

  days = try read_length(@days)
  (period, skip, keep) = (try read_period(@period), try read_period(@skip), try read_period(@keep))
  if not (is_exception_to(skip, period) and is_exception_to(keep, skip)) { return none }
  years = period else return some(none)
  some(some(Leap { cycle: Cycle { period: years, skip, keep }, after: try @after, days }))
}

pub fn Draft.calendar(self) -> Calendar? {
  claim if result is some(made) {
    made.months.size == @months.size
      and (every index, month in @months { read_days(month.days) == made.months[index] })
      and is_typed_in(made.extra_days, @extra_days)
      and is_typed_in(made.extra_month, @extra_month)
  }

  // It's only refused for a mistake in a length or a rule.
  claim if result is some(made) {
    @extra_days.leap() == some(made.extra_days) and @extra_month.leap() == some(made.extra_month)
  }

  claim result is not none
    or (any month in @months {
      read_length(month.days) returns _ and read_length(month.days) is none
    })
    or (@extra_days.leap() returns _ and @extra_days.leap() is none)
    or (@extra_month.leap() returns _ and @extra_month.leap() is none)

  var months = List<calendar.Days>()
  for month in @months { months.push(try read_length(month.days)) }
  calendar.from_parts(months, try @extra_days.leap(), try @extra_month.leap())
}

pub fn Draft.year(self) -> YearNumber? {
  number = try read_days(@feast_year)
  if earliest_feast <= number <= latest_feast { number } else { none }
}

// The date that's been entered, whether or not it exists.
pub fn Draft.feast(self) -> Date? {
  day = try read_days(@feast_day)
  if day == 0 { none } else { Date { year: try @year(), month: try @feast_month, day } }
}

pub fn Draft.invention(self) -> Invention? {
  // The puzzle is the one in the fields.
  claim if result is some(made) and made.puzzle() returns secret {
    made.names == @names()
      and read_days(@par) == made.par
      and @calendar() == secret.calendar
      and read_days(@feast_day) == secret.feast.day
      and @feast_month == secret.feast.month
      and read_days(@feast_year) == secret.feast.year
  }

  invent(@names(), try Par.of(try read_days(@par)), try @calendar(), try @feast())
}

pub type Problem = name(NameProblem) | out_of_limits | misfit(Misfit)

pub fn Draft.problem(self, field: DraftField) -> Problem? {
  text = @text(field)
  is_within_limits = match field {
    :name(_) => return :name(try @names().problem_with(unicode.trim(text)))
    :calendar(:skip(kind)) => return exception_problem(text, @rule(kind).period)
    :calendar(:keep(kind)) => return exception_problem(text, @rule(kind).skip)
    :calendar(:period(_)) => read_period(text) is not none
    :calendar(:month(_) | :length(_)) => read_length(text) is not none
    :feast_day => read_days(text) is some(day) and day >= 1
    :feast_year => @year() is not none
    :par => read_days(text) is some(par) and Par.of(par) is not none
  }

  if is_within_limits { none } else { :out_of_limits }
}

// An exception isn't blamed for a typo in the line above it.
fn exception_problem(text: Str, above: Str) -> Problem? {
  entered = read_period(text) else return :out_of_limits
  (exception, rule) = (try entered, try read_period(above))
  if is_exception_to(exception, rule) { none } else { :misfit(Misfit { exception, rule }) }
}

pub fn RuleDraft.lacks_place(self) -> Bool { @after is none and not @period.is_blank() }

// The feast, if the calendar is sound and doesn't have that date.
pub fn Draft.missing_feast(self) -> Date? {
  date = try @feast()
  if (try @calendar()).day_of(date) is none { date } else { none }
}

// These two say that what a copy writes in the fields is read as what it was written from.
proof fn a_rule_reads_back(leap: Leap?, unused: RuleDraft) {
  require unused == RuleDraft { days: "1", after: 0 }
    or unused == RuleDraft { days: "10", after: 0 }
  claim (written_rule(leap) else unused).leap() is some(same) and same == leap

  words.a_number_reads_back(1)
  words.a_number_reads_back(10)
  if leap is some(used) {
    words.a_number_reads_back(used.days)
    words.a_number_reads_back(used.cycle.period)
    if used.cycle.skip is some(skip) { words.a_number_reads_back(skip) }
    if used.cycle.keep is some(keep) { words.a_number_reads_back(keep) }
  }
}

proof fn a_calendar_reads_back(draft: Draft, secret: Calendar) {
  require draft.months.size == secret.months.size
  require every index, days in secret.months { draft.months[index].days == "{days}" }
  require draft.extra_days == (written_rule(secret.extra_days) else Draft().extra_days)
  require draft.extra_month == (written_rule(secret.extra_month) else Draft().extra_month)
  claim if draft.calendar() returns found { found == secret }

  a_rule_reads_back(secret.extra_days, Draft().extra_days)
  a_rule_reads_back(secret.extra_month, Draft().extra_month)
  prove every index, month in draft.months {
    if read_days(month.days) returns found { found == secret.months[index] }
  } by {
    words.a_number_reads_back(secret.months[index])
  }
}
