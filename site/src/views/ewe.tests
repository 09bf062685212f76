import test_tabs { BrowserTab, css, open_tab }
import ../rules/game { Game }
import ../rules/invention { fen }
import ../rules/sheet { Rule }
import ../testing/forms { cub_months, fill_months }
import ../testing/player { ask, speech, visit }
import ../testing/saves { open_game }

with test_tabs

test "the ewe leads a newcomer through the cub's calendar" {
  tab = open_tab("/")
  for (day, hint, month, days) in [
    ("45", "Your Yip needs 5 more days.", "Yip", "35"),
    ("80", "Your Nibble needs 1 more day.", "Nibble", "31"),
    ("111", "Your Pounce needs 3 more days.", "Pounce", "33"),
    ("146", "Your Snooze needs 1 fewer day.", "Snooze", "29"),
  ] {
    tab.click("Ask about day {day}")
    expect tab.texts(css(".hint")) == [hint]
    tab.type("Days in {month}", days)
  }

  tab.click("Ask about day 1,000,000")
  expect tab.texts(css(".pace")) == ["1 day in 7 years"]
  tab.type("Extra days: every", "7")
  tab.click("Ask about day 803")
  expect tab.has_text(css(".hint"), "has moved on by your 36th of Yip, Year 7")
  tab.type("Extra days: which month", "Snooze")
  tab.click("Ask about day 896")
  expect tab.has_text(css(".hint"), "I can't find a hole in it")
  expect tab.is_visible("7 questions · par 10")
}

test "with the other wolves, she waits to be asked" {
  tab = open_tab("/")
  visit(tab, 2)
  expect tab.count(css(".hint")) == 0
  tab.click("Ask the old ewe")
  expect tab.has_text(css(".hint"), "Any date in Gristle of Year 1 will tell you how long Sleet is")
  tab.click("Hush, ewe")
  expect tab.count(css(".hint")) == 0
}

test "after a showing, she points to the parting and asks for nothing before it" {
  tab = open_tab("/")
  fill_months(tab, cub_months)
  for day in [50, 82, 113, 145] { tab.click("Ask about day {day}") }
  tab.type("Extra days: every", "5")
  tab.type("Extra days: how many days", "2")
  tab.click("Show it to the wolf")
  expect tab.texts(css(".hint")) == [
    "At the end of Yip of Year 5, the wolf has 2 fewer days than you. Are your leaps in the right years, and the right month?",
  ]
}

test "when several months could be to blame, she names the first and the last" {
  tab = open_tab("/")
  ask(tab, "110")
  expect tab.texts(css(".hint"))
    == ["Between them, your months from Yip to Pounce need 9 more days."]
}

fn hint(tab: BrowserTab) -> Text { tab.texts(css(".hint")).join(" ") }

test "she says how long a month must be when the wolf names a day past its end" {
  tab = open_tab("/")
  ask(tab, "33")
  expect hint(tab) == "Your Yip is too short. The wolf's has at least 34 days."
}

test "she measures a regular's last month by any date in Year 2, and then looks far" {
  tab = open_tab("/")
  fill_months(tab, cub_months)
  for days in ["40", "70", "100"] { ask(tab, days) }
  expect hint(tab) == "Now a date in Year 2, to measure the last month."
  tab.click("Ask about day 145")
  expect speech(tab).ends_with("the 18th of Yip, Year 2")
  expect hint(tab)
    == "It all fits so far, but small errors take centuries to show. Ask about a distant day."
  expect tab.is_visible("Ask about day 1,000,000")
}

test "she names the dates that bound a leap, the leap that's missing, and the one to try" {
  tab = open_tab("/")
  fill_months(tab, cub_months)
  for days in ["50", "82", "113", "145", "1,000"] { ask(tab, days) }
  expect hint(tab).starts_with("You're right in Yip of Year 2, and wrong by Snooze of Year 8.")

  tab.type("Extra days: every", "7")
  tab.type("Extra days: which month", "Snooze")
  ask(tab, "1,000,000")
  expect hint(tab).ends_with("See if there's really a 30th of Snooze, Year 7.")

  ask(tab, "896")
  tab.type("Extra days: every", "")
  expect hint(tab).starts_with("The wolf has a 30th of Snooze, Year 7, and you don't.")
}

// The Countess's last calendar has 15 days of Pudding after Sorrel, every 7 years.
test "she doesn't blame the end of a month for an extra month that's in the wrong place" {
  var game = Game(:countess, 9999), day = 0
  for index, days in [35, 21, 23, 38, 34, 26] {
    game.change_sheet(:month(index, days))
    day += days
    game.make(:asked(day))
  }

  game.change_sheet(:rule(:extra_month, Rule { days: 15, after: 2, period: 7, skip: 42 }))
  game.show_sheet()
  tab = open_game(game)
  tab.click("Ask the old ewe")
  expect hint(tab).starts_with("Between Sorrel of Year 7 and Pudding, the wolf has 44 fewer days")
}

test "she doesn't blame months that are right for a leap in Year 2" {
  tab = open_tab("/")
  fill_months(tab, cub_months)
  for days in ["50", "82", "113", "240"] { ask(tab, days) }
  tab.type("Extra days: every", "2")
  expect hint(tab).starts_with("You're right in Snooze of Year 1, and wrong by Snooze of Year 2.")
}

test "when an answer overshoots the year, she asks for a nearer one" {
  tab = open_tab("/")
  ask(tab, "170")
  expect hint(tab).starts_with("Too many months have gone by")
    and tab.is_visible("Ask about day 85")
}

test "she warns of each wolf's own tricks" {
  (place, warned) = each(
    (2, "Old Grizzle adds up to three days"),
    (3, "The Countess adds a whole month"),
    (4, "Grandmother adds both days and a month"),
  )
  tab = open_tab("/")
  visit(tab, place)
  expect tab.has_text(css("aside"), warned)
}

test "she leads the way through the Fen's months, though it has a leap in Year 2" {
  tab = open_game(game.with_stranger(fen()))
  expect tab.has_text(css("aside"), "The Stranger may add days, a month, both or neither")
  tab.click("Ask the old ewe")
  tab.click("Ask about day 45")
  expect hint(tab) == "Your Mud needs 10 fewer days."
  tab.type("Days in Mud", "20")
  tab.type("Days in Reed", "61")
  for days in ["85", "175"] { ask(tab, days) }
  expect hint(tab) == "Now a date in Mud of Year 2, to measure the last month."
  tab.click("Ask about day 121")
  tab.click("Ask about day 97")
  expect hint(tab) == "Your Frost needs 21 fewer days."
}
