import json
import test_tabs { BrowserTab, css, open_blank_tab, open_tab }
import ../app { ask, speech }
import ../blueprint { Blueprint, fen_blueprint }
import ../rules/link { fen_code }
import ./verdict { break_seal, tell_the_sheep }

with test_tabs

// The sheet behind the workshop has some of the same labels.
fn field(label: Str) -> Text { css(".workshop [aria-label='{label}']") }

fn fill(tab: BrowserTab, entries: [(Str, Str)]) {
  for (label, text) in entries { tab.type(field(label), text) }
}

fn open_draft(plan: Blueprint) -> BrowserTab {
  tab = open_blank_tab()
  tab.store(:local, "wolf.draft", json.encode(plan))
  tab.visit("/")
  tab.click("Be the wolf")
  tab
}

fn invent_the_fen(tab: BrowserTab) {
  tab.click("Be the wolf")
  for index, (name, days) in [("Mud", "20"), ("Reed", "61"), ("Frost", "9")] {
    tab.type(field("Name of month {index + 1}"), name)
    tab.type(field("Days in month {index + 1}"), days)
  }

  fill(tab, [
    ("Extra days: how many days", "2"),
    ("Extra days: which month", "Reed"),
    ("Extra days: every", "2"),
    ("Extra days: except every", "10"),
    ("Extra days: unless every", "50"),
    ("Extra month: name", "Eel"),
    ("Extra month: how many days", "7"),
    ("Extra month: every", "3"),
    ("Extra month: except every", "12"),
    ("Feast: day", "5"),
    ("Feast: month", "Eel"),
    ("Feast: year", "501"),
    ("Par", "12"),
  ])
}

fn total(tab: BrowserTab) -> Text { tab.texts(css(".total")).join("") }

fn is_held_up(tab: BrowserTab) -> Bool {
  total(tab) == held_up and tab.is_disabled("Make the link")
}

const held_up = "There's no count and no link until you mend what's marked in red."

fn mistakes(tab: BrowserTab) -> List<Text> { tab.texts(css(".workshop .reading.danger")) }

// Gives what a marked field points to as its explanation.
fn explanation(tab: BrowserTab, label: Str) -> Text? {
  if tab.attribute(field(label), "aria-invalid") != "true" { return none }
  tab.texts(css("#{try tab.attribute(field(label), "aria-describedby")}")).join("")
}

test "the Fen's draft survives a reload, and its feast is counted and drawn" {
  tab = open_tab("/")
  invent_the_fen(tab)
  tab.reload()
  expect total(tab) == "The feast is in 46,319 days." and mistakes(tab).is_empty()
  expect tab.stored(:local, "wolf.draft") == json.encode(fen_blueprint())
  expect tab.texts(css(".workshop svg text"))
    == ["Mud", "Eel", "Reed", "Frost", "Year", "501", "97 days"]
  expect tab.count(css(".workshop .hand")) == 1 and tab.stored(:local, "wolf") is none
}

test "a feast that doesn't exist is marked and explained, and stays as it was typed" {
  tab = open_draft(fen_blueprint())
  (day, month, number, told) = each(
    ("5", "Eel", "504", "The 5th of Eel, Year 504 doesn't exist. There's no Eel that year."),
    ("8", "Eel", "501", "The 8th of Eel, Year 501 doesn't exist. Eel has 7 days that year."),
    ("63", "Reed", "510", "The 63rd of Reed, Year 510 doesn't exist. Reed has 61 days that year."),
  )
  fill(tab, [("Feast: day", day), ("Feast: month", month), ("Feast: year", number)])
  tab.reload()
  expect mistakes(tab) == [told] and is_held_up(tab)
  for part in ["day", "month", "year"] { expect explanation(tab, "Feast: {part}") == told }
  expect tab.value("Feast: day") == day and tab.value("Feast: year") == number
  expect tab.texts(css(".workshop .number")) == [number] and tab.count(css(".workshop .hand")) == 0
}

test "an exception that doesn't fit holds the draft up, and so does a feast that needed it" {
  tab = open_draft(fen_blueprint())
  fill(tab, [("Feast: day", "63"), ("Feast: month", "Reed"), ("Feast: year", "500")])
  expect total(tab) == "The feast is in 46,285 days."
  fill(tab, [("Extra days: unless every", "55")])
  misfit = "55 doesn't fit, since it isn't a larger multiple of 10."
  expect mistakes(tab) == [misfit] and explanation(tab, "Extra days: unless every") == misfit
  expect is_held_up(tab)

  fill(tab, [("Extra days: unless every", "")])
  expect mistakes(tab) == ["The 63rd of Reed, Year 500 doesn't exist. Reed has 61 days that year."]
  expect is_held_up(tab) and tab.value("Feast: day") == "63"
}

test "a bad field is marked and explained, even after a reload" {
  tab = open_draft(fen_blueprint())
  repeated = "Another month has that name. Capitals make no difference."
  (label, text, told) = each<(Text, Text, Text)>(
    ("Name of month 3", " mud ", repeated),
    ("Extra month: name", "Reed", repeated),
    ("Extra month: name", "", "The name needs 1 to 12 characters."),
    ("Name of month 1", "Thirteen long", "The name needs 1 to 12 characters."),
    ("Days in month 2", "100", "The length needs a whole number from 1 to 99."),
    ("Extra month: every", "1", "“every” needs a whole number from 2 to 9,999."),
    ("Feast: day", "", "The day needs a whole number from 1 to 198."),
    ("Feast: year", "399", "The year needs a whole number from 400 to 999."),
    ("Par", "100", "Par needs a whole number from 1 to 99."),
  )
  fill(tab, [(label, text)])
  tab.reload()
  expect explanation(tab, label) == told and tab.value(field(label)) == text
  expect is_held_up(tab)
}

test "there are 2 to 12 months, and what was in one that's removed has to be placed again" {
  tab = open_draft(fen_blueprint())
  tab.type("Feast: month", "Reed")
  tab.click("Remove month 2")
  expect tab.value("Name of month 2") == "Frost" and tab.is_disabled("Remove month 1")
  for label in ["Extra days: which month", "Feast: month"] {
    expect explanation(tab, label) == month_is_gone and is_held_up(tab)
    fill(tab, [(label, "Frost")])
  }

  // That's 500 years of 29 days, 210 pairs of extra days, 125 Eels, and then 20 + 7 + 4 days.
  expect total(tab) == "The feast is in 15,826 days."
  for _ in 0..10 { tab.click("Add a month") }
  expect tab.value("Name of month 12") == "Month 12" and tab.is_disabled("Add a month")
}

test "the workshop disturbs no game, and Close, Escape and Back all leave it" {
  tab = open_tab("/")
  ask(tab, "40")
  tab.type(css("#question"), "12")
  tab.type("Days in Yip", "x")
  (saved, before) = (tab.stored(:local, "wolf"), tab.screen())
  invent_the_fen(tab)
  match each(0..3) {
    0 => tab.click("Close")
    1 => tab.press("escape")
    else => tab.back()
  }

  expect tab.screen() == before and tab.stored(:local, "wolf") == saved and tab.address() == "/"
  expect tab.value(css("#question")) == "12" and tab.value("Days in Yip") == "x"
}

test "a tab that's fallen behind doesn't change a month that another has removed" {
  tab = open_draft(fen_blueprint())
  var newer = fen_blueprint()
  newer.remove_month(0)
  tab.store(:local, "wolf.draft", json.encode(newer), is_heard: false)
  if each(true, false) { tab.click("Remove month 1") } else { tab.type("Days in month 3", "7") }
  expect tab.stored(:local, "wolf.draft") == json.encode(newer)
  expect tab.value("Name of month 1") == "Reed"
}

test "a draft that can't be read gives a fresh one, and says so" {
  tab = open_draft(fen_blueprint())
  expect not tab.has_text(css(".workshop"), "couldn't be read")
  tab.store(:local, "wolf.draft", json.encode(fen_blueprint()).replace(`"after":1`, `"after":3`))
  tab.reload()
  expect tab.has_text(css(".workshop"), "couldn't be read")
    and tab.value("Name of month 1") == "Thaw"
}

// Gives the link without its site, as a test's tab is opened.
fn made_link(tab: BrowserTab) -> Text {
  tab.click("Make the link")
  address = tab.value("The link")
  expect tab.copied() == address and tab.is_visible("Copied. Send it to a friend.")
  expect address.starts_with("http")
  "/#{address.cut_text("/#").1 else panic("a link leads to the top of the site")}"
}

test "the Fen's link is a first try for a friend, and practice for its inventor" {
  tab = open_tab("/")
  invent_the_fen(tab)
  address = made_link(tab)
  expect address == "/#wolf={fen_code}" and tab.count(css("[role=tab]")) == 4
  friend = open_tab(address, browser: "friend")
  expect friend.is_visible("An invented calendar") and not friend.is_visible("Practice")

  tab.visit(address)
  expect tab.is_visible("Practice") and not tab.is_visible("Make the link")
  break_seal(tab)
  tell_the_sheep(tab, "46,319")
  expect tab.is_visible("The sheep are elsewhere!") and tab.count(css(".verdict .bells")) == 0
}

test "a draft alone doesn't meet its calendar, and a link doesn't spoil a game under way" {
  tab = open_draft(fen_blueprint())
  tab.visit("/#wolf={fen_code}")
  ask(tab, "100")
  tab.click("Be the wolf")
  tab.visit(made_link(tab))
  break_seal(tab)
  tell_the_sheep(tab, "46,319")
  expect tab.count(css(".verdict .earned")) == 3
}

test "any change to the draft takes the link off the screen, even if it's undone" {
  tab = open_draft(fen_blueprint())
  _ = made_link(tab)
  match each(0..7) {
    0 => fill(tab, [("Par", "13"), ("Par", "12")])
    1 => tab.type("Name of month 1", "Mud ")
    2 => tab.type("Feast: month", "Mud")
    3 => fill(tab, [("Extra month: which month", "Reed")])
    4 => tab.click("Add a month")
    5 => tab.click("Remove month 3")
    else => open_tab("/?workshop").type("Par", "13")
  }

  expect tab.count(css("#link")) == 0 and tab.is_enabled("Make the link")
}

test "our own calendar can be invented and played on a phone" {
  set_time_limit(120s)
  tab = open_tab("/")
  tab.resize(360, 640)
  tab.click("Be the wolf")
  for _ in 3..12 { tab.click("Add a month") }
  months = "January February March April May June July August September October November December"
  for index, name in months.words().list() {
    tab.type("Name of month {index + 1}", name)
    tab.type(
      "Days in month {index + 1}",
      "{[31, 28, 31, 30, 31, 30, 31, 31, 30, 31, 30, 31][index]}",
    )
  }

  fill(tab, [
    ("Extra days: which month", "February"),
    ("Extra days: every", "4"),
    ("Extra days: except every", "100"),
    ("Extra days: unless every", "400"),
    ("Feast: day", "29"),
    ("Feast: month", "February"),
    ("Feast: year", "900"),
  ])
  expect is_held_up(tab) and mistakes(tab)[0].starts_with("The 29th of February, Year 900 doesn't")
  tab.type("Feast: year", "800")
  expect total(tab) == "The feast is in 291,887 days."
  address = made_link(tab)
  (link_box, window_box) = (tab.bounding_box(css("#link")), tab.bounding_box(css(".workshop")))
  expect link_box.y + link_box.height <= 641.0 and window_box.x + window_box.width <= 360.0
  for part in ["html", ".workshop", ".bench"] { expect not tab.overflows_horizontally(css(part)) }

  friend = open_tab(address, browser: "friend")
  friend.resize(360, 640)
  ask(friend, "1,000,000")
  expect speech(friend).ends_with("the 29th of November, Year 2,738")
  expect not friend.overflows_horizontally(css("html"))
}

test "two months of one day make a puzzle" {
  tab = open_draft(Blueprint())
  tab.click("Remove month 3")
  fill(tab, [
    ("Name of month 1", "Tick"),
    ("Name of month 2", "Tock"),
    ("Days in month 1", "1"),
    ("Days in month 2", "1"),
    ("Feast: month", "Tock"),
    ("Feast: year", "400"),
  ])
  expect total(tab) == "The feast is in 799 days."
  friend = open_tab(made_link(tab), browser: "friend")
  break_seal(friend)
  tell_the_sheep(friend, "799")
  expect friend.is_visible("The sheep are elsewhere!")
  expect friend.texts(css(".reveal li")) == ["Tick 1, Tock 1.", "There are no leaps."]
}

test "no run of clicks and typing makes the workshop or the Stranger's table panic" {
  set_time_limit(120s)
  open_tab(each("/?workshop", "/#wolf={fen_code}")).run_random_steps(60)
}
