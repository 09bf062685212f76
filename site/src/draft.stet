// The workshop's draft. It keeps all that's typed as it was typed, so nothing is ever corrected.
// This file edits it, and its parts read it, find its mistakes and copy a game into it.
import json { Json }
import unicode
import ./calendar_field { CalendarField, read_length, read_period }
import ./rules/calendar { Calendar, Date, Days, Leap, YearNumber }
import ./rules/cycle { Cycle, Period, is_exception_to }
import ./rules/game { Game }
import ./rules/invention { Invention, Par, fewest_months, invent }
import ./rules/names { NameProblem, Names }
import ./rules/puzzle { Puzzle, earliest_feast, latest_feast }
import ./rules/sheet { Misfit, RuleKind }
import ./rules/year { Month, max_months }
import ./words { read_days }

part draft/reading, draft/mistakes, draft/copying

pub data MonthDraft { name: Text, days: Text }

// As on the sheet, a rule does nothing until it has a period. It has no place once the month that
// it followed has been removed.
pub data RuleDraft { days: Text, after: Size?, period: Text = "", skip: Text = "", keep: Text = "" }

table first_length(kind: RuleKind) -> Days {
  :extra_days  => 1
  :extra_month => 10
}

// A rule as it is for a new player, and in a copy of a puzzle that doesn't use it.
fn unused_rule(kind: RuleKind) -> RuleDraft { RuleDraft { days: "{first_length(kind)}", after: 0 } }

pub data Draft is Json {
  months: List<MonthDraft>,
  extra_name: Text,
  extra_days: RuleDraft,
  extra_month: RuleDraft,
  feast_day: Text,
  feast_month: Month?,
  feast_year: Text,
  par: Text,
}
  where fewest_months <= months.size <= max_months
    and (extra_days.after else 0) < months.size
    and (extra_month.after else 0) < months.size
    and not (feast_month is some(:ordinary(index)) and index >= months.size)

pub fn Draft.new() -> Draft {
  Draft {
    months: [
      MonthDraft { name: "Thaw", days: "28" },
      MonthDraft { name: "Bloom", days: "35" },
      MonthDraft { name: "Harvest", days: "31" },
    ],
    extra_name: "Moon",
    extra_days: unused_rule(:extra_days),
    extra_month: unused_rule(:extra_month),
    feast_day: "1",
    feast_month: Month.ordinary(0),
    feast_year: "500",
    par: "20",
  }
}

// A field of the workshop that's typed in.
pub type DraftField = name(Month) | calendar(CalendarField) | feast_day | feast_year | par

pub fn Draft.rule(self, kind: RuleKind) -> edit RuleDraft {
  if kind == :extra_days { @extra_days } else { @extra_month }
}

pub fn Draft.text(self, field: DraftField) -> edit Text {
  match field {
    :name(:ordinary(index)) => @months[index].name
    :name(:extra) => @extra_name
    :calendar(:month(index)) => @months[index].days
    :calendar(:length(kind)) => @rule(kind).days
    :calendar(:period(kind)) => @rule(kind).period
    :calendar(:skip(kind)) => @rule(kind).skip
    :calendar(:keep(kind)) => @rule(kind).keep
    :feast_day => @feast_day
    :feast_year => @feast_year
    :par => @par
  }
}

pub fn Draft.place_rule(edit self, kind: RuleKind, after: Size) {
  if kind == :extra_days { @extra_days.after = after } else { @extra_month.after = after }
}

pub fn Draft.add_month(edit self) {
  @months.push(MonthDraft { name: @names().unused_from(@months.size + 1), days: "30" })
}

// The leaps and the feast stay with their own months, and aren't moved to another if that one goes.
pub fn Draft.remove_month(edit self, removed: Size) {
  self = Draft {
    ..self,
    months: @months[..removed] + @months[removed + 1..],
    extra_days: RuleDraft { ..@extra_days, after: place_without(@extra_days.after, removed) },
    extra_month: RuleDraft { ..@extra_month, after: place_without(@extra_month.after, removed) },
    feast_month: if @feast_month is some(:ordinary(index)) {
      place_without(index, removed).map(place => Month.ordinary(place))
    } else {
      @feast_month
    },
  }
}

fn place_without(place: Size?, removed: Size) -> Size? {
  index = try place
  if index == removed { none } else if index > removed { index - 1 } else { index }
}
