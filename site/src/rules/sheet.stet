// The player's calendar as it's being filled in, with its blanks and its mistakes.
import json { Json }
import ./calendar { Calendar, Days, Leap }
import ./cycle { Cycle, Period, is_exception_to }
import ./year

// A rule does nothing until it has a period.
pub data Rule is Json {
  days: Days,
  after: Size = 0,
  period: Period? = none,
  skip: Period? = none,
  keep: Period? = none,
}

pub type RuleKind = extra_days | extra_month

pub data Sheet is Json { months: List<Days>, extra_days: Rule, extra_month: Rule }
  where 1 <= months.size <= year.max_months
    and extra_days.after < months.size
    and extra_month.after < months.size

pub type Change = month(index: Size, days: Days) | rule(kind: RuleKind, rule: Rule)

pub fn Sheet.new(month_count: Size) -> Sheet {
  claim result.months.size == month_count

  Sheet {
    months: List.filled(month_count, Days(30)),
    extra_days: Rule { days: 1 },
    extra_month: Rule { days: 10 },
  }
}

// Says that a change has been written down as it was given, and the rest of the sheet left alone.
pub spec fn is_changed_by(before: Sheet, change: Change, after: Sheet) -> Bool {
  after.months.size == before.months.size
    and every index, days in after.months {
      days
        == if change is :month(changed, typed) and changed == index {
          typed
        } else {
          before.months[index]
        }
    }
    and after.extra_days
      == (if change is :rule(:extra_days, rule) { rule } else { before.extra_days })
    and after.extra_month
      == (if change is :rule(:extra_month, rule) { rule } else { before.extra_month })
}

pub fn Sheet.apply(edit self, change: Change) {
  claim @months.size == old @months.size
  claim is_changed_by(old self, change, self)

  match change {
    :month(index, days) => @months[index] = days
    :rule(:extra_days, rule) => @extra_days = rule
    :rule(:extra_month, rule) => @extra_month = rule
  }
}

pub fn Sheet.rule(self, kind: RuleKind) -> Rule {
  if kind == :extra_days { @extra_days } else { @extra_month }
}

// Says that a leap is a rule as it was written, with nothing left out.
spec fn is_whole(leap: Leap?, rule: Rule) -> Bool {
  leap?.cycle.period == rule.period
    and leap?.cycle.skip == rule.skip
    and leap?.cycle.keep == rule.keep
}

// Says that a leap has its rule's length, place and period, and no exception but the rule's own.
spec fn is_drawn_from(leap: Leap?, rule: Rule) -> Bool {
  used = leap else return rule.period is none
  used.days == rule.days
    and used.after == rule.after
    and used.cycle.period == rule.period
    and (used.cycle.skip is none or used.cycle.skip == rule.skip)
    and (used.cycle.keep is none or used.cycle.keep == rule.keep)
}

// Says that a calendar is all that's written on a sheet, and nothing else.
pub spec fn is_written_on(read: Calendar, sheet: Sheet) -> Bool {
  read.months == sheet.months
    and is_drawn_from(read.extra_days, sheet.extra_days)
    and is_drawn_from(read.extra_month, sheet.extra_month)
    and is_whole(read.extra_days, sheet.extra_days)
    and is_whole(read.extra_month, sheet.extra_month)
}

// An exception that doesn't fit is left out, so that there's always a calendar to compare.
pub fn Sheet.calendar(self) -> Calendar {
  claim never panics
  claim result.months == @months
  claim is_drawn_from(result.extra_days, @extra_days)
  claim is_drawn_from(result.extra_month, @extra_month)

  // Nothing is left out without a warning, and there's no warning otherwise.
  claim @has_misfit()
    == not (is_whole(result.extra_days, @extra_days) and is_whole(result.extra_month, @extra_month))

  Calendar { months: @months, extra_days: @extra_days.leap(), extra_month: @extra_month.leap() }
}

pub fn Sheet.has_misfit(self) -> Bool {
  @extra_days.misfit() is not none or @extra_month.misfit() is not none
}

spec fn is_larger_multiple(number: Period?, of: Period?) -> Bool {
  number is some(large) and of is some(small) and large > small and large % small == 0
}

pub fn Rule.leap(self) -> Leap? {
  claim is_drawn_from(result, self)

  // An exception is used just if it's a larger multiple of the line above it, and that line is
  // used.
  claim (result?.cycle.skip is not none) == is_larger_multiple(@skip, @period)
  claim (result?.cycle.keep is not none) == is_larger_multiple(@keep, result?.cycle.skip)

  period = try @period
  skip = if is_exception_to(@skip, period) { @skip } else { none }
  keep = if is_exception_to(@keep, skip) { @keep } else { none }
  Leap { cycle: Cycle { period, skip, keep }, after: @after, days: @days }
}

// An exception that can't be used, and the period that it should be a multiple of, if there's one.
pub data Misfit { exception: Period, rule: Period? }

pub fn Rule.misfit(self) -> Misfit? {
  claim (result is none) == is_whole(@leap(), self)

  if @skip is some(skip) and not is_exception_to(skip, @period) {
    return Misfit { exception: skip, rule: @period }
  }

  if @keep is some(keep) and not is_exception_to(keep, @skip) {
    return Misfit { exception: keep, rule: @skip }
  }

  none
}

test "nothing is left out of a rule without a word" (rule: Rule) {
  cycle = rule.leap()?.cycle
  is_whole = cycle?.skip == rule.skip and cycle?.keep == rule.keep
  expect is_whole == (rule.misfit() is none)
}

test "an exception that doesn't fit takes its own exception with it" {
  rule = Rule { days: 1, period: 4, skip: 50, keep: 400 }
  expect rule.leap()?.cycle == Cycle { period: 4 }
  expect rule.misfit() == Misfit { exception: 50, rule: 4 }
}
