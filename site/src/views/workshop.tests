import json
import test_tabs { css, open_tab }
import ../draft { fen_draft }
import ../rules/link { fen_code }
import ../testing/drafts {
  explanation, invent_the_fen, is_held_up, mistakes, open_draft, repeated_name, shown_in, total,
}
import ../testing/forms { field, fill, marks_just }
import ../testing/player { ask }

with test_tabs

test "the Fen's draft survives a reload, and its feast is counted and drawn" {
  tab = open_tab("/")
  invent_the_fen(tab)
  tab.reload()
  expect total(tab) == "The feast is in 46,319 days." and mistakes(tab).is_empty()
  expect tab.stored(:local, "wolf.draft") == json.encode(fen_draft())
  expect tab.texts(css(".workshop svg text"))
    == ["Mud", "Eel", "Reed", "Frost", "Year", "501", "97 days"]
  expect tab.count(css(".workshop .hand")) == 1 and tab.stored(:local, "wolf") is none
}

test "a feast that doesn't exist is marked and explained, and stays as it was typed" {
  tab = open_draft(fen_draft())
  (day, month, number, told) = each(
    ("5", "Eel", "504", "The 5th of Eel, Year 504 doesn't exist. There's no Eel that year."),
    ("8", "Eel", "501", "The 8th of Eel, Year 501 doesn't exist. Eel has 7 days that year."),
    ("63", "Reed", "510", "The 63rd of Reed, Year 510 doesn't exist. Reed has 61 days that year."),
  )
  fill(tab, :workshop, [("Feast: day", day), ("Feast: month", month), ("Feast: year", number)])
  tab.reload()
  expect mistakes(tab) == [told] and is_held_up(tab)
  for part in ["day", "month", "year"] { expect explanation(tab, "Feast: {part}") == told }
  expect tab.value("Feast: day") == day and tab.value("Feast: year") == number
  expect tab.texts(css(".workshop .number")) == [number] and tab.count(css(".workshop .hand")) == 0
}

test "an exception that doesn't fit holds the draft up, and so does a feast that needed it" {
  tab = open_draft(fen_draft())
  fill(tab, :workshop, [("Feast: day", "63"), ("Feast: month", "Reed"), ("Feast: year", "500")])
  expect total(tab) == "The feast is in 46,285 days."
  fill(tab, :workshop, [("Extra days: unless every", "55")])
  misfit = "55 doesn't fit, since it isn't a larger multiple of 10."
  expect mistakes(tab) == [misfit] and explanation(tab, "Extra days: unless every") == misfit
  expect is_held_up(tab)

  fill(tab, :workshop, [("Extra days: unless every", "")])
  expect mistakes(tab) == ["The 63rd of Reed, Year 500 doesn't exist. Reed has 61 days that year."]
  expect is_held_up(tab) and tab.value("Feast: day") == "63"
}

test "a bad field is marked and explained, even after a reload" {
  tab = open_draft(fen_draft())
  (label, text, told) = each<(Text, Text, Text)>(
    ("Name of month 3", " mud ", repeated_name),
    ("Extra month: name", "Reed", repeated_name),
    ("Extra month: name", "", "The name needs 1 to 12 characters."),
    ("Name of month 1", "Thirteen long", "The name needs 1 to 12 characters."),
    ("Days in month 2", "100", "The length needs a whole number from 1 to 99."),
    ("Extra month: every", "1", "“every” needs a whole number from 2 to 9,999."),
    ("Feast: day", "", "The day needs a whole number from 1 to 198."),
    ("Feast: year", "399", "The year needs a whole number from 400 to 999."),
    ("Par", "100", "Par needs a whole number from 1 to 99."),
  )
  fill(tab, :workshop, [(label, text)])
  tab.reload()
  expect explanation(tab, label) == told and tab.value(field(:workshop, label)) == text
  expect is_held_up(tab)
}

test "the arrow keys step the feast and the par, as far as their limits" {
  (label, typed, key, stepped) = each(
    ("Feast: year", "999", "up", "999"),
    ("Feast: year", "", "up", "400"),
    ("Feast: year", "400", "down", "400"),
    ("Feast: day", "198", "up", "198"),
    ("Par", "150", "down", "99"),
    ("Par", "1", "down", "1"),
  )
  tab = open_tab("/?workshop")
  tab.type(label, typed)
  tab.press(key)
  expect tab.value(label) == stepped
}

const choose_another = "Its month has been removed. Choose another."

test "there are 2 to 12 months, and what was in one that's removed has to be placed again" {
  tab = open_draft(fen_draft())
  tab.type("Feast: month", "Reed")
  tab.click("Remove month 2")
  expect tab.value("Name of month 2") == "Frost" and tab.is_disabled("Remove month 1")
  for label in ["Extra days: which month", "Feast: month"] {
    expect explanation(tab, label) == choose_another and is_held_up(tab)
    fill(tab, :workshop, [(label, "Frost")])
  }

  // That's 500 years of 29 days, 210 pairs of extra days, 125 Eels, and then 20 + 7 + 4 days.
  expect total(tab) == "The feast is in 15,826 days."
  for _ in 0..10 { tab.click("Add a month") }
  expect tab.value("Name of month 12") == "Month 12" and tab.is_disabled("Add a month")
}

test "a rule whose month was removed only needs another once it's in use" {
  tab = open_tab("/?workshop")
  place = "Extra days: which month"
  tab.type("Feast: month", "Harvest")
  tab.click("Remove month 1")
  expect marks_just(tab, :workshop, []) and tab.value(field(:workshop, place)) == ""
  expect total(tab) == "The feast is in 32,969 days." and tab.is_enabled("Make the link")

  fill(tab, :workshop, [("Extra days: every", "4")])
  expect marks_just(tab, :workshop, [place]) and explanation(tab, place) == choose_another
  fill(tab, :workshop, [(place, "Bloom")])
  expect total(tab) == "The feast is in 33,094 days."
}

test "a feast in the extra month stays there as months come and go" {
  tab = open_tab("/?workshop")
  fill(tab, :workshop, [
    ("Extra month: which month", "Bloom"),
    ("Extra month: every", "5"),
    ("Feast: month", "Moon"),
  ])
  expect total(tab) == "The feast is in 47,959 days."
  for (button, days) in [("Add a month", "62,929"), ("Remove month 1", "48,929")] {
    tab.click(button)
    expect shown_in(tab, "Feast: month") == "Moon" and total(tab) == "The feast is in {days} days."
    expect marks_just(tab, :workshop, [])
  }
}

test "the workshop disturbs no game, and Close, Escape and Back all leave it" {
  tab = open_tab("/")
  ask(tab, "40")
  tab.type(css("#question"), "12")
  tab.type("Days in Yip", "x")
  (saved, before) = (tab.stored(:local, "wolf"), tab.screen())
  invent_the_fen(tab)
  match each(0..3) {
    0 => tab.click("Close")
    1 => tab.press("escape")
    else => tab.back()
  }

  expect tab.screen() == before and tab.stored(:local, "wolf") == saved and tab.address() == "/"
  expect tab.value(css("#question")) == "12" and tab.value("Days in Yip") == "x"
}

test "a tab that's fallen behind doesn't change a month that another has removed" {
  tab = open_draft(fen_draft())
  var newer = fen_draft()
  newer.remove_month(0)
  tab.store(:local, "wolf.draft", json.encode(newer), is_heard: false)
  if each(true, false) { tab.click("Remove month 1") } else { tab.type("Days in month 3", "7") }
  expect tab.stored(:local, "wolf.draft") == json.encode(newer)
  expect tab.value("Name of month 1") == "Reed"
}

test "a draft that can't be read gives a fresh one, and says so" {
  tab = open_draft(fen_draft())
  expect not tab.has_text(css(".workshop"), "couldn't be read")
  tab.store(:local, "wolf.draft", json.encode(fen_draft()).replace(`"after":1`, `"after":3`))
  tab.reload()
  expect tab.has_text(css(".workshop"), "couldn't be read")
    and tab.value("Name of month 1") == "Thaw"
}

test "no run of clicks and typing makes the workshop or the Stranger's table panic" {
  set_time_limit(120s)
  open_tab(each("/?workshop", "/#wolf={fen_code}")).run_random_steps(60)
}
