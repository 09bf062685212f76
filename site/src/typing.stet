// What's been typed in the sheet's fields, some of which may be no use to the sheet.
import ./calendar_field { CalendarField, read_length, read_period }
import ./rules/calendar { Date }
import ./rules/sheet { Change, Rule, Sheet, is_written_on }
import ./words

pub data Typing { typed: Map<CalendarField, Text> = Map() }

pub fn Typing.is_marked(self, sheet: Sheet, field: CalendarField) -> Bool {
  @typed.get(field) is some(text) and change_for(sheet, field, text) is none
}

fn Typing.has_typo(self, sheet: Sheet) -> Bool {
  @typed.any((field, _) => @is_marked(sheet, field))
}

// Why the sheet is unfit to be shown to the wolf, or to count by. A typo is the first to be blamed.
pub type Flaw = typo | misfit

// Says that the sheet's calendar is just what the player can read in its fields.
spec fn is_readable(typed: Typing, sheet: Sheet) -> Bool {
  is_written_on(sheet.calendar(), sheet) and not typed.has_typo(sheet)
}

pub fn Typing.flaw(self, sheet: Sheet) -> Flaw? {
  claim (result is none) == is_readable(self, sheet)
  claim (result == :typo) == @has_typo(sheet)

  if @has_typo(sheet) { return :typo }
  if sheet.has_misfit() { :misfit } else { none }
}

// The days to the feast by the player's calendar, or why they can't be counted.
pub type Count = days(Int) | flawed(Flaw) | no_such_date

pub fn Typing.count_to(self, sheet: Sheet, feast: Date) -> Count {
  // There's a count just when the fields can be read as a calendar that has the date, and it's
  // that calendar's.
  claim if result is :days(days) {
    is_readable(self, sheet) and sheet.calendar().day_of(feast) == days
  }

  claim if is_readable(self, sheet) and sheet.calendar().day_of(feast) is some(days) {
    result == :days(days)
  }

  if @flaw(sheet) is some(flaw) { return :flawed(flaw) }
  :days(sheet.calendar().day_of(feast) else return :no_such_date)
}

// A field that isn't marked always reads as the sheet does, even once another tab has changed that.
// It keeps its own spelling if it can, so that "05" can be on the way from 105 to 205.
pub fn Typing.text(self, sheet: Sheet, field: CalendarField) -> Text {
  in_use = number_on(sheet, field)
  if @typed.get(field) is some(text)
      and (@is_marked(sheet, field) or words.read_days(text) == in_use) {
    return text
  }

  if in_use is some(number) { "{number}" } else { "" }
}

fn number_on(sheet: Sheet, field: CalendarField) -> Int? {
  match field {
    :month(index) => sheet.months[index]
    :length(kind) => sheet.rule(kind).days
    :period(kind) => sheet.rule(kind).period
    :skip(kind) => sheet.rule(kind).skip
    :keep(kind) => sheet.rule(kind).keep
  }
}

// Gives the change that some text in a field asks for, or none if it's a typo.
pub fn change_for(sheet: Sheet, field: CalendarField, text: Str) -> Change? {
  match field {
    :month(index) => :month(index, try read_length(text))
    :length(kind) => :rule(kind, Rule { ..sheet.rule(kind), days: try read_length(text) })
    :period(kind) => :rule(kind, Rule { ..sheet.rule(kind), period: try read_period(text) })
    :skip(kind) => :rule(kind, Rule { ..sheet.rule(kind), skip: try read_period(text) })
    :keep(kind) => :rule(kind, Rule { ..sheet.rule(kind), keep: try read_period(text) })
  }
}
