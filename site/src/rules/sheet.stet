// The player's calendar as it's being filled in, with its blanks and its mistakes.
import json { Json }
import ./calendar { Calendar, Days, Leap }
import ./cycle { Cycle, Period, is_exception_to }
import ./year

// A rule does nothing until it has a period.
pub data Rule is Json {
  days: Days,
  after: Size = 0,
  period: Period? = none,
  skip: Period? = none,
  keep: Period? = none,
}

pub type RuleKind = extra_days | extra_month

pub data Sheet is Json { months: List<Days>, extra_days: Rule, extra_month: Rule }
  where 1 <= months.size <= year.max_months
    and extra_days.after < months.size
    and extra_month.after < months.size

pub type Change = month(index: Size, days: Days) | rule(kind: RuleKind, rule: Rule)

pub fn Sheet.new(month_count: Size) -> Sheet {
  claim result.months.size == month_count

  Sheet {
    months: List.filled(month_count, Days(30)),
    extra_days: Rule { days: 1 },
    extra_month: Rule { days: 10 },
  }
}

pub fn Sheet.apply(edit self, change: Change) {
  claim @months.size == old @months.size

  match change {
    :month(index, days) => @months[index] = days
    :rule(:extra_days, rule) => @extra_days = rule
    :rule(:extra_month, rule) => @extra_month = rule
  }
}

pub fn Sheet.rule(self, kind: RuleKind) -> Rule {
  if kind == :extra_days { @extra_days } else { @extra_month }
}

// An exception that doesn't fit is left out, so that there's always a calendar to compare.
pub fn Sheet.calendar(self) -> Calendar {
  claim result.months == @months

  Calendar { months: @months, extra_days: @extra_days.leap(), extra_month: @extra_month.leap() }
}

pub fn Sheet.has_misfit(self) -> Bool {
  @extra_days.misfit() is not none or @extra_month.misfit() is not none
}

pub fn Rule.leap(self) -> Leap? {
  period = try @period
  skip = if is_exception_to(@skip, period) { @skip } else { none }
  keep = if is_exception_to(@keep, skip) { @keep } else { none }
  Leap { cycle: Cycle { period, skip, keep }, after: @after, days: @days }
}

// An exception that can't be used, and the period that it should be a multiple of, if there's one.
pub data Misfit { exception: Period, rule: Period? }

pub fn Rule.misfit(self) -> Misfit? {
  if @skip is some(skip) and not is_exception_to(skip, @period) {
    return Misfit { exception: skip, rule: @period }
  }

  if @keep is some(keep) and not is_exception_to(keep, @skip) {
    return Misfit { exception: keep, rule: @skip }
  }

  none
}

test "nothing is left out of a rule without a word" (rule: Rule) {
  cycle = rule.leap()?.cycle
  is_whole = cycle?.skip == rule.skip and cycle?.keep == rule.keep
  expect is_whole == (rule.misfit() is none)
}

test "an exception that doesn't fit takes its own exception with it" {
  rule = Rule { days: 1, period: 4, skip: 50, keep: 400 }
  expect rule.leap()?.cycle == Cycle { period: 4 }
  expect rule.misfit() == Misfit { exception: 50, rule: 4 }
}
