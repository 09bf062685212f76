import json
import test_tabs { BrowserTab, css, open_blank_tab, open_tab }
import ../app { ask }
import ../blueprint { Blueprint, fen_blueprint }

with test_tabs

// The sheet behind the workshop has some of the same labels.
fn field(label: Str) -> Text { css(".workshop [aria-label='{label}']") }

pub fn fill(tab: BrowserTab, entries: [(Str, Str)]) {
  for (label, text) in entries { tab.type(field(label), text) }
}

pub fn open_draft(plan: Blueprint) -> BrowserTab {
  tab = open_blank_tab()
  tab.store(:local, "wolf.draft", json.encode(plan))
  tab.visit("/")
  tab.click("Be the wolf")
  tab
}

pub fn invent_the_fen(tab: BrowserTab) {
  tab.click("Be the wolf")
  for index, (name, days) in [("Mud", "20"), ("Reed", "61"), ("Frost", "9")] {
    tab.type(field("Name of month {index + 1}"), name)
    tab.type(field("Days in month {index + 1}"), days)
  }

  fill(tab, [
    ("Extra days: how many days", "2"),
    ("Extra days: which month", "Reed"),
    ("Extra days: every", "2"),
    ("Extra days: except every", "10"),
    ("Extra days: unless every", "50"),
    ("Extra month: name", "Eel"),
    ("Extra month: how many days", "7"),
    ("Extra month: every", "3"),
    ("Extra month: except every", "12"),
    ("Feast: day", "5"),
    ("Feast: month", "Eel"),
    ("Feast: year", "501"),
    ("Par", "12"),
  ])
}

pub fn total(tab: BrowserTab) -> Text { tab.texts(css(".total")).join("") }

pub const held_up = "There's no count and no link until you mend what's marked in red."

fn mistakes(tab: BrowserTab) -> List<Text> { tab.texts(css(".workshop .reading.danger")) }

// Gives what a marked field points to as its explanation.
fn explanation(tab: BrowserTab, label: Str) -> Text? {
  if tab.attribute(field(label), "aria-invalid") != "true" { return none }
  tab.texts(css("#{try tab.attribute(field(label), "aria-describedby")}")).join("")
}

test "the Fen's draft survives a reload, and its feast is counted and drawn" {
  tab = open_tab("/")
  invent_the_fen(tab)
  tab.reload()
  expect total(tab) == "The feast is in 46,319 days." and mistakes(tab).is_empty()
  expect tab.stored(:local, "wolf.draft") == json.encode(fen_blueprint())
  expect tab.texts(css(".workshop svg text"))
    == ["Mud", "Eel", "Reed", "Frost", "Year", "501", "97 days"]
  expect tab.count(css(".workshop .hand")) == 1 and tab.stored(:local, "wolf") is none
}

test "a feast that doesn't exist is marked and explained, and stays as it was typed" {
  tab = open_draft(fen_blueprint())
  (day, month, number, told) = each(
    ("5", "Eel", "504", "The 5th of Eel, Year 504 doesn't exist. There's no Eel that year."),
    ("8", "Eel", "501", "The 8th of Eel, Year 501 doesn't exist. Eel has 7 days that year."),
    ("63", "Reed", "510", "The 63rd of Reed, Year 510 doesn't exist. Reed has 61 days that year."),
  )
  fill(tab, [("Feast: day", day), ("Feast: month", month), ("Feast: year", number)])
  tab.reload()
  expect mistakes(tab) == [told] and total(tab) == held_up
  for part in ["day", "month", "year"] { expect explanation(tab, "Feast: {part}") == told }
  expect tab.value("Feast: day") == day and tab.value("Feast: year") == number
  expect tab.texts(css(".workshop .number")) == [number] and tab.count(css(".workshop .hand")) == 0
}

test "an exception that doesn't fit holds the draft up, and so does a feast that needed it" {
  tab = open_draft(fen_blueprint())
  fill(tab, [("Feast: day", "63"), ("Feast: month", "Reed"), ("Feast: year", "500")])
  expect total(tab) == "The feast is in 46,285 days."
  fill(tab, [("Extra days: unless every", "55")])
  misfit = "55 doesn't fit, since it isn't a larger multiple of 10."
  expect mistakes(tab) == [misfit] and explanation(tab, "Extra days: unless every") == misfit
  expect total(tab) == held_up

  fill(tab, [("Extra days: unless every", "")])
  expect mistakes(tab) == ["The 63rd of Reed, Year 500 doesn't exist. Reed has 61 days that year."]
  expect total(tab) == held_up and tab.value("Feast: day") == "63"
}

test "a bad field is marked and explained, even after a reload" {
  tab = open_draft(fen_blueprint())
  repeated = "Another month has that name. Capitals make no difference."
  (label, text, told) = each<(Text, Text, Text)>(
    ("Name of month 3", " mud ", repeated),
    ("Extra month: name", "Reed", repeated),
    ("Extra month: name", "", "The name needs 1 to 12 characters."),
    ("Name of month 1", "Thirteen long", "The name needs 1 to 12 characters."),
    ("Days in month 2", "100", "The length needs a whole number from 1 to 99."),
    ("Extra month: every", "1", "“every” needs a whole number from 2 to 9,999."),
    ("Feast: day", "", "The day needs a whole number from 1 to 198."),
    ("Feast: year", "399", "The year needs a whole number from 400 to 999."),
    ("Par", "100", "Par needs a whole number from 1 to 99."),
  )
  fill(tab, [(label, text)])
  tab.reload()
  expect explanation(tab, label) == told and tab.value(field(label)) == text
  expect total(tab) == held_up
}

test "there are 2 to 12 months, and what was in one that's removed has to be placed again" {
  tab = open_draft(fen_blueprint())
  tab.type("Feast: month", "Reed")
  tab.click("Remove month 2")
  expect tab.value("Name of month 2") == "Frost" and tab.is_disabled("Remove month 1")
  for label in ["Extra days: which month", "Feast: month"] {
    expect explanation(tab, label) == month_is_gone and total(tab) == held_up
    fill(tab, [(label, "Frost")])
  }

  // That's 500 years of 29 days, 210 pairs of extra days, 125 Eels, and then 20 + 7 + 4 days.
  expect total(tab) == "The feast is in 15,826 days."
  for _ in 0..10 { tab.click("Add a month") }
  expect tab.value("Name of month 12") == "Month 12" and tab.is_disabled("Add a month")
}

test "the workshop disturbs no game, and Close, Escape and Back all leave it" {
  tab = open_tab("/")
  ask(tab, "40")
  tab.type(css("#question"), "12")
  tab.type("Days in Yip", "x")
  (saved, before) = (tab.stored(:local, "wolf"), tab.screen())
  invent_the_fen(tab)
  match each(0..3) {
    0 => tab.click("Close")
    1 => tab.press("escape")
    else => tab.back()
  }

  expect tab.screen() == before and tab.stored(:local, "wolf") == saved and tab.address() == "/"
  expect tab.value(css("#question")) == "12" and tab.value("Days in Yip") == "x"
}

test "a tab that's fallen behind doesn't change a month that another has removed" {
  tab = open_draft(fen_blueprint())
  var newer = fen_blueprint()
  newer.remove_month(0)
  tab.store(:local, "wolf.draft", json.encode(newer), is_heard: false)
  if each(true, false) { tab.click("Remove month 1") } else { tab.type("Days in month 3", "7") }
  expect tab.stored(:local, "wolf.draft") == json.encode(newer)
  expect tab.value("Name of month 1") == "Reed"
}

test "a draft that can't be read gives a fresh one, and says so" {
  tab = open_draft(fen_blueprint())
  expect not tab.has_text(css(".workshop"), "couldn't be read")
  tab.store(:local, "wolf.draft", json.encode(fen_blueprint()).replace(`"after":1`, `"after":3`))
  tab.reload()
  expect tab.has_text(css(".workshop"), "couldn't be read")
    and tab.value("Name of month 1") == "Thaw"
}
