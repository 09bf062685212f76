import ./rules/invention { fen }
import ./rules/names { AnyName }

pub fn fen_draft() -> Draft {
  Draft {
    months: [
      MonthDraft { name: "Mud", days: "20" },
      MonthDraft { name: "Reed", days: "61" },
      MonthDraft { name: "Frost", days: "9" },
    ],
    extra_name: "Eel",
    extra_days: RuleDraft { days: "2", after: 1, period: "2", skip: "10", keep: "50" },
    extra_month: RuleDraft { days: "7", after: 0, period: "3", skip: "12" },
    feast_day: "5",
    feast_month: Month.extra,
    feast_year: "501",
    par: "12",
  }
}

fn fields_of(draft: Draft) -> List<DraftField> {
  var found: List<DraftField> = [:name(:extra), :feast_day, :feast_year, :par]
  for index in 0..draft.months.size {
    found.extend([:name(:ordinary(index)), :calendar(:month(index))])
  }

  for kind in RuleKind.all {
    found.extend(
      [CalendarField.length(kind), :period(kind), :skip(kind), :keep(kind)].map(
        part => DraftField.calendar(part)
      )
    )
  }

  found
}

fn marked(draft: Draft) -> List<DraftField> {
  fields_of(draft).filter(field => draft.problem(field) is not none)
}

fn is_marked(draft: Draft) -> Bool {
  not marked(draft).is_empty()
    or RuleKind.all.any(kind => draft.rule(kind).lacks_place())
    or draft.feast_month is none
    or draft.missing_feast() is not none
}

pub fn lost(take played: Game) -> Game {
  played.break_seal()
  played.answer(1)
  played
}

test "the first draft is sound, and the Fen's gives the Fen, however it's spaced" {
  expect Draft().invention() is not none
  var draft = fen_draft()
  for field in fields_of(draft) { draft.text(field) = " {draft.text(field)} " }
  expect fen_draft().invention() == fen() and draft.invention() == fen()
}

test "removing a month leaves the leaps and the feast with their own, or with none" {
  var draft = Draft { ..fen_draft(), feast_month: Month.ordinary(2) }
  (removed, days_after, month_after, feast_month) = each<(Size, Size?, Size?, Month?)>(
    (0, 0, none, Month.ordinary(1)),
    (1, none, 0, Month.ordinary(1)),
    (2, 1, 0, none),
  )
  draft.remove_month(removed)
  expect draft.extra_days.after == days_after and draft.extra_month.after == month_after
  expect draft.feast_month == feast_month and draft.invention() is none

  // A new month doesn't take the old one's part.
  draft.add_month()
  expect draft.invention() is none
}

test "a new month has a name that isn't taken" {
  var draft = Draft { ..fen_draft(), extra_name: " MONTH 4" }
  draft.add_month()
  expect draft.months[3].name == "Month 5" and draft.invention() is not none
}

test "a new month's name doesn't read as another's, however that was typed" (hidden: AnyName) {
  var draft = Draft { ..fen_draft(), extra_name: "Month {hidden.typed()}4" }
  draft.add_month()
  expect draft.months[3].name == if hidden.is_blank() { "Month 5" } else { "Month 4" }
}
