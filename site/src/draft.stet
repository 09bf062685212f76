// What's been typed in the sheet's fields, some of which may be no use to the sheet.
import ./rules/calendar { Date, Days }
import ./rules/cycle { Period }
import ./rules/sheet { Change, Rule, RuleKind, Sheet, is_written_on }
import ./words

pub type Field = month(Size) | length(RuleKind) | period(RuleKind) | skip(RuleKind) | keep(RuleKind)

pub fn Field.limits(self) -> (Int, Int) {
  if self is :month(_) | :length(_) { (1, 99) } else { (2, cycle.longest_period) }
}

// Tells the fields apart, for the ids of their explanations.
pub fn Field.id(self) -> HtmlName {
  match self {
    :month(index) => "month-{index}"
    :length(kind) => "length-{kind.name}"
    :period(kind) => "period-{kind.name}"
    :skip(kind) => "skip-{kind.name}"
    :keep(kind) => "keep-{kind.name}"
  }
}

fn Field.number_on(self, sheet: Sheet) -> Int? {
  match self {
    :month(index) => sheet.months[index]
    :length(kind) => sheet.rule(kind).days
    :period(kind) => sheet.rule(kind).period
    :skip(kind) => sheet.rule(kind).skip
    :keep(kind) => sheet.rule(kind).keep
  }
}

// Gives the change that some text in this field asks for, or none if it's a typo.
pub fn Field.change_for(self, sheet: Sheet, text: Str) -> Change? {
  match self {
    :month(index) => :month(index, try read_length(text))
    :length(kind) => :rule(kind, Rule { ..sheet.rule(kind), days: try read_length(text) })
    :period(kind) => :rule(kind, Rule { ..sheet.rule(kind), period: try read_period(text) })
    :skip(kind) => :rule(kind, Rule { ..sheet.rule(kind), skip: try read_period(text) })
    :keep(kind) => :rule(kind, Rule { ..sheet.rule(kind), keep: try read_period(text) })
  }
}

pub fn read_length(text: Str) -> Days? { Days.of(try words.read_days(text)) }

// A period may be left blank, which is some(none).
pub fn read_period(text: Str) -> Period?? {
  if text.is_blank() { return some(none) }
  some(some(try Period.of(try words.read_days(text))))
}

pub data Draft { typed: Map<Field, Text> = Map() }

pub fn Draft.is_marked(self, sheet: Sheet, field: Field) -> Bool {
  @typed.get(field) is some(text) and field.change_for(sheet, text) is none
}

pub fn Draft.has_typo(self, sheet: Sheet) -> Bool {
  @typed.any((field, _) => @is_marked(sheet, field))
}

// The days to the feast by the player's calendar, or why they can't be counted.
pub type Count = days(Int) | typo | misfit | no_such_date

pub fn Draft.count_to(self, sheet: Sheet, feast: Date) -> Count {
  spec is_readable = is_written_on(sheet.calendar(), sheet) and not @has_typo(sheet)

  // There's a count just when the fields can be read as a calendar that has the date, and it's
  // that calendar's.
  claim if result is :days(days) { is_readable and sheet.calendar().day_of(feast) == days }
  claim if is_readable and sheet.calendar().day_of(feast) is some(days) { result == :days(days) }

  if @has_typo(sheet) { return :typo }
  if sheet.has_misfit() { return :misfit }
  :days(sheet.calendar().day_of(feast) else return :no_such_date)
}

// A field that isn't marked always reads as the sheet does, even once another tab has changed that.
// It keeps its own spelling if it can, so that "05" can be on the way from 105 to 205.
pub fn Draft.text(self, sheet: Sheet, field: Field) -> Text {
  in_use = field.number_on(sheet)
  if @typed.get(field) is some(text)
      and (@is_marked(sheet, field) or words.read_days(text) == in_use) {
    return text
  }

  if in_use is some(number) { "{number}" } else { "" }
}
