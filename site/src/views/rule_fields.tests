// A leap rule's form, and where the sheet's is meant to differ from the workshop's.
import test_tabs { BrowserTab, css, open_tab }
import ../testing/forms { field, fill, marks_just, selector }
import ../testing/player { break_seal, visit }

with test_tabs

const misfits: List<(Text, Text)> = [
  ("Extra days: every", "4"),
  ("Extra days: except every", "50"),
  ("Extra days: unless every", "75"),
]

const bad_period = "“every” needs a whole number from 2 to 9,999."

// Grandmother's sheet has all of the workshop's fields for extra days.
fn open_form(form: Form) -> BrowserTab {
  tab = open_tab("/")
  visit(tab, 4)
  if form == :workshop { tab.click("Be the wolf") }
  tab
}

fn messages(tab: BrowserTab, form: Form) -> List<Text> {
  tab.texts(css("{selector(form)} .rule.extra_days .reading"))
}

test "the sheet leaves out an exception that doesn't fit, and blames a typo before it" {
  tab = open_form(:sheet)
  fill(tab, :sheet, misfits)
  expect marks_just(tab, :sheet, [])
  expect messages(tab, :sheet) == ["50 is left out, since it isn't a larger multiple of 4."]
  expect tab.texts(css(".offer small")) == ["Mend the exception that's left out first."]

  tab.type("Extra days: every", "4x")
  expect marks_just(tab, :sheet, ["Extra days: every"]) and messages(tab, :sheet) == [bad_period]
  expect tab.texts(css(".offer small")) == ["Mend what's marked in red first."]

  break_seal(tab)
  expect tab.has_text(css(".count"), "until you mend what's marked in red.")
  tab.type("Extra days: every", "4")
  expect tab.has_text(css(".count"), "until you mend the exception that's left out.")
}

test "the workshop marks each exception that doesn't fit, unless the line above it has a typo" {
  tab = open_form(:workshop)
  fill(tab, :workshop, misfits)
  bad_keep = "75 doesn't fit, since it isn't a larger multiple of 50."
  expect marks_just(tab, :workshop, ["Extra days: except every", "Extra days: unless every"])
  expect messages(tab, :workshop)
    == ["50 doesn't fit, since it isn't a larger multiple of 4.", bad_keep]

  fill(tab, :workshop, [("Extra days: every", "4x")])
  expect marks_just(tab, :workshop, ["Extra days: every", "Extra days: unless every"])
  expect messages(tab, :workshop) == [bad_period, bad_keep]

  fill(tab, :workshop, [("Extra days: every", "")])
  expect messages(tab, :workshop)
    == ["50 doesn't fit until the period before it is filled in.", bad_keep]
  expect tab.is_visible("The feast's year will be drawn here.")
}

test "a blank period shows a question mark on the sheet, and nothing in the workshop" {
  (form, shown) = each<(Form, Text?)>((:sheet, "?"), (:workshop, none))
  tab = open_form(form)
  for (label, _) in misfits {
    expect tab.attribute(field(form, label), "placeholder") == shown
  }

  expect tab.attribute(field(form, "Extra days: how many days"), "placeholder") is none
}

test "with a typo in a rule's length, the sheet goes by the last good one, and the workshop doesn't" {
  bad_length = "The length needs a whole number from 1 to 99."
  (form, clause, told) = each<(Form, Text, List<Text>)>(
    (:sheet, "day at the end of", [bad_length, "In years 4, 8…"]),
    (:workshop, "days at the end of", [bad_length]),
  )
  tab = open_form(form)
  fill(tab, form, [("Extra days: every", "4"), ("Extra days: how many days", "1x")])
  expect tab.texts(css("{selector(form)} .rule.extra_days p.clause > span")) == [clause]
  expect messages(tab, form) == told
}
