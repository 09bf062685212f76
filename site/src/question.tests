// Asking the wolf, by a number of days or by aiming at a month and a year.
import test_tabs { css, open_tab, role }
import ./rules/game { Game }
import ./rules/sheet { Rule }
import ./testing/player { ask, speech, visit }
import ./testing/saves { open_game }

with test_tabs

test "the wolf names the date for near and distant days" {
  tab = open_tab("/")
  expect speech(tab).ends_with("Today is the 1st of Yip, Year 1")
  ask(tab, "40")
  expect speech(tab) == "In 40 days? That will be the 6th of Nibble, Year 1"
  ask(tab, "896")
  expect speech(tab) == "In 896 days? That will be the 30th of Snooze, Year 7"
  ask(tab, "897,000,000,000,000")
  expect speech(tab).ends_with("the 1st of Yip, Year 7,000,000,000,001")
  ask(tab, "0")
  expect speech(tab) == "Today? Why, it's the 1st of Yip, Year 1"
}

test "a question that isn't a number of days is explained, and kept to be mended" {
  tab = open_tab("/")
  ask(tab, "-3")
  expect tab.texts(role(:alert)) == ["Give a whole number of days, such as 40 or 12,500."]
  expect tab.value(css("#question")) == "-3"
  ask(tab, "1000000000000000")
  expect tab.texts(role(:alert)) == ["Even a wolf runs out of sun. Keep it to 15 digits."]
  ask(tab, "3")
  expect tab.count(role(:alert)) == 0 and tab.value(css("#question")) == ""
}

test "a question whose first group of digits is amiss is refused, and costs nothing" {
  tab = open_tab("/")
  ask(tab, each("0,500", "1234,500"))
  expect tab.texts(role(:alert)) == ["Give a whole number of days, such as 40 or 12,500."]
  expect tab.is_visible("0 questions · par 10")
  ask(tab, "1,000")
  expect speech(tab).ends_with("the 5th of Snooze, Year 8")
}

test "aiming counts the days to the middle of a month" {
  tab = open_tab("/")
  tab.type("Month to ask about", "Pounce")
  expect tab.value(css("#question")) == "74"
  tab.type("Year to ask about", "101")
  expect tab.value(css("#question")) == "12,074"
  tab.click(css("svg .name", text: "Yip"))
  expect tab.value(css("#question")) == "12,014"
}

test "the aim follows what's typed, stays on the last answer, and asks on Enter" {
  tab = open_tab("/")
  tab.type(css("#question"), "311")
  expect tab.texts(css(".aim p")) == ["By your calendar, that's the 12th of"]
  expect tab.value("Month to ask about") == "2" and tab.value("Year to ask about") == "3"

  tab.press_in("Year to ask about", "enter")
  expect tab.texts(css(".day")) == ["311"] and tab.value(css("#question")) == ""
  expect tab.value("Month to ask about") == "" and tab.value("Year to ask about") == "3"
  expect tab.texts(css("svg .number")) == ["3"]
}

test "no month is chosen while the question is empty, so even the first fills in its day" {
  tab = open_tab("/")
  expect tab.value("Month to ask about") == ""
  tab.type("Month to ask about", "Yip")
  expect tab.value(css("#question")) == "14" and tab.value("Month to ask about") == "0"
  tab.type(css("#question"), "")
  expect tab.value("Month to ask about") == ""

  ask(tab, "1,000")
  expect tab.value("Month to ask about") == ""
  tab.type("Month to ask about", "Yip")
  tab.type("Year to ask about", "1")
  expect tab.value(css("#question")) == "14"
}

// On the way to 12, the year is 1, which has no extra month.
test "the aim stays on an extra month while its year is typed" {
  tab = open_tab("/")
  visit(tab, 3)
  tab.type("Extra month: every", "6")
  tab.type("Year to ask about", "6")
  tab.type("Month to ask about", "Pudding")
  tab.type("Year to ask about", "12")

  // That's 11 years of 180 days, one Pudding of 10, Sorrel's 30, and 4 days more.
  expect tab.value(css("#question")) == "2,024"
}

test "typing a number of days lets go of the month that was aimed at" {
  tab = open_tab("/")
  tab.type("Month to ask about", "Snooze")
  tab.type(css("#question"), "40")
  tab.type("Year to ask about", "2")
  expect tab.value(css("#question")) == "164"
}

test "Enter on a year that doesn't exist doesn't ask about the one before it" {
  tab = open_tab("/")
  tab.type("Year to ask about", "5")
  tab.type("Year to ask about", each("0", ""))
  tab.press("enter")
  expect tab.is_visible("0 questions · par 10")
}

test "a year that's too far to ask about isn't cut short without a word" {
  tab = open_tab("/")
  tab.type("Year to ask about", "9000000000000")
  expect tab.texts(role(:alert)) == ["Even a wolf runs out of sun. Aim at a nearer year."]
}

type ShortPeriod = Int where 2 <= it <= 9

test "the question is about the month and the year that were entered" (
  period: ShortPeriod,
  leaps: u8,
  is_extra: Bool,
) {
  var played = Game(:countess, 1)
  played.change_sheet(:rule(:extra_month, Rule { days: 10, after: 1, period }))
  (month, number) =
    (if is_extra { Month.extra } else { Month.ordinary(4) }, period * (Int(leaps) + 1))

  tab = open_game(played)
  tab.type("Year to ask about", "{period}")
  tab.type("Month to ask about", played.names().name_of(month))
  tab.type("Year to ask about", "{number}")
  days = words.read_days(tab.value(css("#question"))) else panic("aiming fills in the question")
  asked = played.sheet.calendar().date_of(days)
  expect asked.year == number and asked.month == month
}
