// Names that are blank or repeated, though they weren't typed that way.
import test_tabs { BrowserTab, css, open_tab }
import ../draft { Draft }
import ../rules/year { Month }
import ../testing/drafts {
  explanation, is_held_up, made_link, mistakes, open_draft, repeated_name, total,
}
import ../testing/forms { field, fill, invent_months }
import ../testing/player { ask, speech }

with test_tabs

// Two months of 30 days, with the feast on the 5th of the second, in Year 500.
fn open_two_months(first: Str, second: Str) -> BrowserTab {
  tab = open_draft(Draft { ..Draft(), feast_day: "5", feast_month: Month.ordinary(1) })
  tab.click("Remove month 3")
  invent_months(tab, [(first, 30), (second, 30)])
  tab
}

test "a name that differs only in its spaces is repeated, and stays as it was typed" {
  twin = each("Red  Moon", "Red\u{a0}Moon")
  tab = open_two_months("Red Moon", twin)
  tab.reload()
  expect explanation(tab, "Name of month 2") == repeated_name and is_held_up(tab)
  expect tab.value("Name of month 2") == twin

  tab.type("Name of month 2", "RedMoon")
  expect mistakes(tab).is_empty() and total(tab) == "The feast is in 29,974 days."
  friend = open_tab(made_link(tab), browser: "friend")
  ask(friend, "34")
  expect speech(friend).ends_with("the 5th of RedMoon, Year 1")
}

test "invisible characters don't make a name, or make it another" {
  tab = open_two_months("Mud", "Reed")
  label = each("Name of month 2", "Extra month: name")
  for (name, told) in [
    ("Mud\u{200b}", repeated_name),
    ("M\u{ad}UD", repeated_name),
    ("Mud \u{200b}", repeated_name),
    ("\u{200b}", "The name needs 1 to 12 characters."),
    ("\u{3164}", "The name needs 1 to 12 characters."),
  ] {
    fill(tab, :workshop, [(label, name)])
    expect explanation(tab, label) == told and is_held_up(tab)
    expect tab.value(field(:workshop, label)) == name
  }
}

test "a month whose name shows as nothing is still called something in a list" {
  tab = open_two_months("Mud", "\u{200b}")
  fill(tab, :workshop, [("Extra month: name", "\u{3164}")])
  expect tab.texts(css(".feast option")) == ["Mud", "Month 2", "Extra month"]
}

test "an accent makes another name, and an emoji reaches a friend with its joiner" {
  name = each("Müd", "\u{1f469}\u{200d}\u{1f33e}")
  friend = open_tab(made_link(open_two_months("Mud", name)), browser: "friend")
  ask(friend, "34")
  expect speech(friend).ends_with("the 5th of {name}, Year 1")
}
