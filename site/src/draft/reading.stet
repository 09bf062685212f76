// The puzzle that's in a draft's fields, if they make one.
part of draft

pub fn Draft.names(self) -> Names {
  Names {
    months: @months.map(month => Text(unicode.trim(month.name))),
    extra: unicode.trim(@extra_name),
  }
}

// Says that a leap is just what was typed, with no exception left out.
spec fn is_typed_in(leap: Leap?, rule: RuleDraft) -> Bool {
  used = leap else return rule.period.is_blank() and rule.skip.is_blank() and rule.keep.is_blank()
  read_days(rule.days) == used.days
    and rule.after == used.after
    and read_days(rule.period) == used.cycle.period
    and (if used.cycle.skip is some(skip) {
      read_days(rule.skip) == skip
    } else {
      rule.skip.is_blank()
    })
    and (if used.cycle.keep is some(keep) {
      read_days(rule.keep) == keep
    } else {
      rule.keep.is_blank()
    })
}

// This is some(none) for a rule that isn't in use, and none for one that has a mistake.
pub fn RuleDraft.leap(self) -> Leap?? {
  claim if result is some(leap) { is_typed_in(leap, self) }

  days = try read_length(@days)
  (period, skip, keep) = (try read_period(@period), try read_period(@skip), try read_period(@keep))
  if not (is_exception_to(skip, period) and is_exception_to(keep, skip)) { return none }
  years = period else return some(none)
  some(some(Leap { cycle: Cycle { period: years, skip, keep }, after: try @after, days }))
}

pub fn Draft.calendar(self) -> Calendar? {
  claim if result is some(made) {
    made.months.size == @months.size
      and (every index, month in @months { read_days(month.days) == made.months[index] })
      and is_typed_in(made.extra_days, @extra_days)
      and is_typed_in(made.extra_month, @extra_month)
  }

  // Its leaps are the ones that its rules give by themselves.
  claim if result is some(made) {
    @extra_days.leap() == some(made.extra_days) and @extra_month.leap() == some(made.extra_month)
  }

  // It's only refused for a mistake in a length or a rule.
  claim result is not none
    or (any month in @months {
      read_length(month.days) returns _ and read_length(month.days) is none
    })
    or (@extra_days.leap() returns _ and @extra_days.leap() is none)
    or (@extra_month.leap() returns _ and @extra_month.leap() is none)

  var months = List<Days>()
  for month in @months { months.push(try read_length(month.days)) }
  calendar.from_parts(months, try @extra_days.leap(), try @extra_month.leap())
}

pub fn Draft.year(self) -> YearNumber? {
  number = try read_days(@feast_year)
  if earliest_feast <= number <= latest_feast { number } else { none }
}

// The date that's been entered, whether or not it exists.
pub fn Draft.feast(self) -> Date? {
  day = try read_days(@feast_day)
  if day == 0 { none } else { Date { year: try @year(), month: try @feast_month, day } }
}

pub fn Draft.invention(self) -> Invention? {
  // The puzzle is the one in the fields.
  claim if result is some(made) and made.puzzle() returns secret {
    made.names == @names()
      and read_days(@par) == made.par
      and @calendar() == secret.calendar
      and read_days(@feast_day) == secret.feast.day
      and @feast_month == secret.feast.month
      and read_days(@feast_year) == secret.feast.year
  }

  invent(@names(), try Par.of(try read_days(@par)), try @calendar(), try @feast())
}
