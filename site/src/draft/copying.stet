// Copying a game's puzzle into a draft, and the proof that it reads back the same.
part of draft

// Writes out a game's puzzle as a draft. That tells all of it, so the game has to be over.
pub fn copy_of(played: Game) -> Draft? {
  // A copy never gives away a game that's still to be answered.
  claim (result is not none) == (played.stage is :answered(_))

  // Left unedited, it's the game's own puzzle. The prover can't judge a regular's names, so a test
  // does.
  claim if result is some(draft) and played.names().are_allowed() {
    is_draft_of(draft, played.names(), played.par(), played.puzzle())
  }

  written_out(played.names(), played.par(), try played.solution())
}

spec fn is_draft_of(draft: Draft, called: Names, par: Par, secret: Puzzle) -> Bool {
  if draft.invention() returns found {
    found is some(made) and made.names == called and made.par == par and made.puzzle() == secret
  }
}

fn written_out(called: Names, par: Par, solved: Puzzle) -> Draft {
  require 2 <= called.months.size == solved.calendar.months.size
  claim if called.are_allowed() { is_draft_of(result, called, par, solved) }

  (secret, feast) = (solved.calendar, solved.feast)
  draft = Draft {
    months: List.filled_by(secret.months.size, i => MonthDraft {
      name: called.months[i],
      days: "{secret.months[i]}",
    }),
    extra_name: called.extra,
    extra_days: written_rule(:extra_days, secret.extra_days),
    extra_month: written_rule(:extra_month, secret.extra_month),
    feast_day: "{feast.day}",
    feast_month: feast.month,
    feast_year: "{feast.year}",
    par: "{par}",
  }

  proof a_calendar_reads_back(draft, secret)
  proof words.a_number_reads_back(feast.day)
  proof words.a_number_reads_back(feast.year)
  proof words.a_number_reads_back(par)
  prove if called.are_allowed() and draft.names() returns found { found == called }
  draft
}

fn written_rule(kind: RuleKind, leap: Leap?) -> RuleDraft {
  used = leap else return unused_rule(kind)
  RuleDraft {
    days: "{used.days}",
    after: used.after,
    period: "{used.cycle.period}",
    skip: written_exception(used.cycle.skip),
    keep: written_exception(used.cycle.keep),
  }
}

fn written_exception(period: Period?) -> Text {
  if period is some(years) { "{years}" } else { "" }
}

// These two say that what a copy writes in the fields is read as what it was written from.
proof fn a_rule_reads_back(kind: RuleKind, leap: Leap?) {
  claim written_rule(kind, leap).leap() is some(same) and same == leap

  words.a_number_reads_back(first_length(kind))
  if leap is some(used) {
    words.a_number_reads_back(used.days)
    words.a_number_reads_back(used.cycle.period)
    if used.cycle.skip is some(skip) { words.a_number_reads_back(skip) }
    if used.cycle.keep is some(keep) { words.a_number_reads_back(keep) }
  }
}

proof fn a_calendar_reads_back(draft: Draft, secret: Calendar) {
  require draft.months.size == secret.months.size
  require every index, days in secret.months { draft.months[index].days == "{days}" }
  require draft.extra_days == written_rule(:extra_days, secret.extra_days)
  require draft.extra_month == written_rule(:extra_month, secret.extra_month)
  claim if draft.calendar() returns found { found == secret }

  a_rule_reads_back(:extra_days, secret.extra_days)
  a_rule_reads_back(:extra_month, secret.extra_month)
  prove every index, month in draft.months {
    if read_days(month.days) returns found { found == secret.months[index] }
  } by {
    words.a_number_reads_back(secret.months[index])
  }
}
