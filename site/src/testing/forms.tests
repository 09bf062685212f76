// Filling in the sheet and the workshop. They have some of the same labels, so a step names its
// form.
import test_tabs { BrowserTab, css }
import ../views/inputs { Form }

pub table selector(form: Form) -> Str {
  :sheet    => "#sheet"
  :workshop => ".workshop"
}

pub fn field(form: Form, label: Str) -> Text { css("{selector(form)} [aria-label='{label}']") }

// Types each text in the field that has its label, in order.
pub fn fill(tab: BrowserTab, form: Form, fields: [(Text, Text)]) {
  for (label, text) in fields { tab.type(field(form, label), text) }
}

// Types a length for each of the sheet's months, given their names.
pub fn fill_months(tab: BrowserTab, months: [(Text, Int)]) {
  fill(tab, :sheet, months.map(((name, days)) => ("Days in {name}", "{days}")))
}

// Whether the fields with these labels are marked, and none of the form's others.
pub fn marks_just(tab: BrowserTab, form: Form, labels: [Text]) -> Bool {
  tab.count(css("{selector(form)} [aria-invalid=true]")) == labels.size
    and labels.all(label => tab.attribute(field(form, label), "aria-invalid") == "true")
}

// The Cub's No. 1 has these months, and Snooze gains a day every 7 years. Its feast is on the 25th
// of Snooze, Year 959. That's 958 years of 128 days, 136 extra days and then 123 more from today,
// or 122,883 in all.
pub const cub_months: List<(Text, Int)> = [
  ("Yip", 35), ("Nibble", 31), ("Pounce", 33), ("Snooze", 29),
]

pub fn build_cub_calendar(tab: BrowserTab, period: Str = "7") {
  fill_months(tab, cub_months)
  fill(tab, :sheet, [("Extra days: every", period), ("Extra days: which month", "Snooze")])
}

// The Fen's leap rules, all but "unless every 50".
pub const most_of_the_fens_leaps: List<(Text, Text)> = [
  ("Extra days: how many days", "2"),
  ("Extra days: which month", "Reed"),
  ("Extra days: every", "2"),
  ("Extra days: except every", "10"),
  ("Extra month: how many days", "7"),
  ("Extra month: every", "3"),
  ("Extra month: except every", "12"),
]

pub const fen_months: List<(Text, Int)> = [("Mud", 20), ("Reed", 61), ("Frost", 9)]

// Names each of the workshop's months, and gives it its length.
pub fn invent_months(tab: BrowserTab, months: [(Text, Int)]) {
  for index, (name, days) in months {
    fill(tab, :workshop, [
      ("Name of month {index + 1}", name),
      ("Days in month {index + 1}", "{days}"),
    ])
  }
}
