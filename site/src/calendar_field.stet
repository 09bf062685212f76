// The number fields that describe a calendar, which both the sheet and the workshop have.
import ./rules/calendar { Days }
import ./rules/cycle { Period }
import ./rules/sheet { RuleKind }
import ./words

pub type CalendarField =
  | month(Size)
  | length(RuleKind)
  | period(RuleKind)
  | skip(RuleKind)
  | keep(RuleKind)

// The least and the most that a field takes.
pub fn CalendarField.limits(self) -> (Int, Int) {
  // These are just the numbers that the field's type takes.
  claim every number: Int {
    (result.0 <= number <= result.1) == match self {
      :month(_) | :length(_) => Days.of(number) is not none
      :period(_) | :skip(_) | :keep(_) => Period.of(number) is not none
    }
  }

  if self is :month(_) | :length(_) { calendar.days_limits } else { cycle.period_limits }
}

// Tells the fields apart, for the ids of their explanations.
pub fn CalendarField.id(self) -> HtmlName {
  match self {
    :month(index) => "month-{index}"
    :length(kind) => "length-{kind.name}"
    :period(kind) => "period-{kind.name}"
    :skip(kind) => "skip-{kind.name}"
    :keep(kind) => "keep-{kind.name}"
  }
}

pub fn read_length(text: Str) -> Days? { Days.of(try words.read_days(text)) }

// A period may be left blank, which is some(none).
pub fn read_period(text: Str) -> Period?? {
  if text.is_blank() { return some(none) }
  some(some(try Period.of(try words.read_days(text))))
}
