// The number fields that describe a calendar, which both the sheet and the workshop have.
import ./rules/calendar { Days }
import ./rules/cycle { Period }
import ./rules/sheet { RuleKind }
import ./words

pub type CalendarField =
  | month(Size)
  | length(RuleKind)
  | period(RuleKind)
  | skip(RuleKind)
  | keep(RuleKind)

pub fn CalendarField.limits(self) -> (Int, Int) {
  if self is :month(_) | :length(_) { (1, 99) } else { (2, cycle.longest_period) }
}

// Tells the fields apart, for the ids of their explanations.
pub fn CalendarField.id(self) -> HtmlName {
  match self {
    :month(index) => "month-{index}"
    :length(kind) => "length-{kind.name}"
    :period(kind) => "period-{kind.name}"
    :skip(kind) => "skip-{kind.name}"
    :keep(kind) => "keep-{kind.name}"
  }
}

pub fn read_length(text: Str) -> Days? { Days.of(try words.read_days(text)) }

// A period may be left blank, which is some(none).
pub fn read_period(text: Str) -> Period?? {
  if text.is_blank() { return some(none) }
  some(some(try Period.of(try words.read_days(text))))
}
