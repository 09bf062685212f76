// What's wrong with a draft that makes no puzzle.
part of draft

// The least and the most that a field takes, or for a name, its fewest and most characters.
pub fn DraftField.limits(self) -> (Int, Int) {
  // These are just the numbers that a par can be, and the days that some month can have.
  claim every number: Int {
    match self {
      :par => (result.0 <= number <= result.1) == (Par.of(number) is not none)
      :feast_day => (result.0 <= number <= result.1) == (year.Length.of(number) is not none)
      else => true
    }
  }

  match self {
    :name(_) => (1, names.longest_name)
    :calendar(field) => field.limits()
    :feast_day => year.length_limits
    :feast_year => (earliest_feast, latest_feast)
    :par => invention.par_limits
  }
}

pub type Problem = name(NameProblem) | out_of_limits | misfit(Misfit)

pub fn Draft.problem(self, field: DraftField) -> Problem? {
  text = @text(field)
  is_within_limits = match field {
    :name(_) => return :name(try @names().problem_with(unicode.trim(text)))
    :calendar(:skip(kind)) => return exception_problem(text, @rule(kind).period)
    :calendar(:keep(kind)) => return exception_problem(text, @rule(kind).skip)
    :calendar(:period(_)) => read_period(text) is not none
    :calendar(:month(_) | :length(_)) => read_length(text) is not none
    :feast_day => read_days(text) is some(day) and day >= 1
    :feast_year => @year() is not none
    :par => read_days(text) is some(par) and Par.of(par) is not none
  }

  if is_within_limits { none } else { :out_of_limits }
}

// An exception isn't blamed for a typo in the line above it.
fn exception_problem(text: Str, above: Str) -> Problem? {
  entered = read_period(text) else return :out_of_limits
  (exception, rule) = (try entered, try read_period(above))
  if is_exception_to(exception, rule) { none } else { :misfit(Misfit { exception, rule }) }
}

pub fn RuleDraft.lacks_place(self) -> Bool { @after is none and not @period.is_blank() }

// The feast, if the calendar is sound and doesn't have that date.
pub fn Draft.missing_feast(self) -> Date? {
  date = try @feast()
  if (try @calendar()).day_of(date) is none { date } else { none }
}
