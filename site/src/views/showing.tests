import test_tabs { css, open_tab }
import ../rules/game { Game }
import ../rules/parting { first_parting }
import ../rules/sheet { Rule }
import ../rules/wolf { Regular }
import ../testing/forms { build_cub_calendar, cub_months, fill_months }
import ../testing/player { speech, visit }
import ../testing/saves { open_game }
import ../testing/screens { all_of, is_in_sight, mouse_window, narrow_window, open_game_on }

with test_tabs

test "a wrong calendar is shown its first wrong day, until it's right" {
  tab = open_tab("/")
  tab.click("Show it to the wolf")
  expect speech(tab) == "Ha! That first goes wrong in 30 days, on the 31st of Yip, Year 1"
  expect tab.texts(css(".parting span"))
    == ["30th of Yip, Year 1", "31st of Yip, Year 1", "1st of Nibble, Year 1"]

  // The picture was of the calendar as it stood, but the notebook keeps its two days.
  fill_months(tab, cub_months)
  expect tab.count(css(".parting")) == 0 and tab.texts(css(".day")) == ["29", "30"]
  expect speech(tab) == "The one you showed me went wrong in 30 days, on the 31st of Yip, Year 1"

  tab.type("Extra days: every", "7")
  tab.click("Show it to the wolf")
  expect tab.texts(css(".parting strong")) == ["803 days"]
  expect tab.texts(css(".parting span"))
    == ["35th of Yip, Year 7", "1st of Nibble, Year 7", "36th of Yip, Year 7"]

  tab.type("Extra days: which month", "Snooze")
  tab.click("Show it to the wolf")
  expect speech(tab).ends_with("It's my calendar exactly!")
  expect tab.count(css(".parting")) == 0
    and tab.texts(css(".drift")) == List.filled(4, Text("Agrees"))
}

test "the price of a showing is told as it's charged" {
  tab = open_tab("/")
  expect tab.has_text(css(".offer"), "Counts as 3 questions.")
  tab.click("Show it to the wolf")
  expect tab.is_visible("3 questions · par 10")
  tab.click("How to play")
  expect tab.has_text(css("dialog"), "counts as 3 questions,")
}

test "the wolf doesn't vouch for a calendar that's been changed since he saw it" {
  tab = open_tab("/")
  build_cub_calendar(tab)
  tab.click("Show it to the wolf")
  tab.type("Days in Yip", "36")
  tab.reload()
  expect speech(tab) == "The one you showed me was just like mine, but… You've changed it since!"

  tab.type("Days in Yip", "35")
  expect speech(tab).ends_with("It's my calendar exactly!")

  // This leaves 35 in use, but it isn't what the player can read.
  tab.type("Days in Yip", "350")
  expect speech(tab).ends_with("You've changed it since!")
}

test "an exception that's left out doesn't change the calendar that he saw" {
  tab = open_tab("/")
  visit(tab, 2)
  tab.click("Show it to the wolf")
  said = speech(tab)
  tab.type("Extra days: except every", "12")
  expect said.starts_with("Ha! That first goes wrong") and speech(tab) == said
  expect tab.is_disabled("Show it to the wolf")
}

test "in each layout, the reply to a showing is in sight, however long the notebook is" {
  set_time_limit(120s)
  screen = each(
    narrow_window,
    mouse_window(390, 800),
    mouse_window(844, 390),
    mouse_window(820, 1000),
    mouse_window(1280, 500),
  )
  (opponent, questions) = each<(Regular, Int)>((:cub, 0), (:grandmother, 0), (:grandmother, 40))
  var played = Game(opponent, 1)
  for day in 0..questions { played.make(:asked(day)) }
  tab = open_game_on(screen, played)
  tab.click("Show it to the wolf")
  expect is_in_sight(tab, css(".speech p"), all_of(screen))
}

type Step = show | ask | set_yip(is_right: Bool) | set_leap(is_right: Bool)

test "whenever the wolf judges the calendar on the sheet, he's right" (steps: List<Step>) {
  var played = Game(:cub, 1)
  for index, (_, days) in cub_months { played.change_sheet(:month(index, days)) }
  for step in [Step.set_leap(true), Step.show] + steps {
    match step {
      :show => played.show_sheet()
      :ask => played.make(:asked(40))
      :set_yip(is_right) => played.change_sheet(:month(0, if is_right { 35 } else { 36 }))
      :set_leap(is_right) => {
        rule = Rule { days: 1, after: 3, period: if is_right { 7 } else { 6 } }
        played.change_sheet(:rule(:extra_days, rule))
      }
    }
  }

  said = speech(open_game(played))
  parted = first_parting(played.puzzle().calendar, played.sheet.calendar())
  is_praised = said.ends_with("It's my calendar exactly!")
  is_faulted = said.starts_with("Ha! That first goes wrong")
  if is_praised { expect parted is none }
  if is_faulted {
    expect parted is some(day) and said.contains(" in {words.days(day)},")
  }

  if steps.last() == :show { expect is_praised or is_faulted }
}
