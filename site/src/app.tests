import test_tabs { css, open_tab }
import ./rules/wolf { regulars }
import ./testing/forms { cub_months, fill_months }
import ./testing/player { ask, break_seal, speech, tell_the_sheep }
import ./testing/saves { open_game }
import ./words

with test_tabs

test "the short game in README.md goes as it's told" {
  tab = open_tab("/")
  for days in ["40", "70", "100", "145"] { ask(tab, days) }
  expect tab.texts(css(".theirs")) == [
    "6th of Nibble, Year 1",
    "5th of Pounce, Year 1",
    "2nd of Snooze, Year 1",
    "18th of Yip, Year 2",
  ]
  fill_months(tab, cub_months)

  ask(tab, "1,000,000")
  expect speech(tab).ends_with("the 4th of Snooze, Year 7,804")
  expect tab.has_text(css(".newest"), "1,114 days short, which is 1 day in 7 years")
  tab.type("Extra days: every", "7")

  tab.click("Show it to the wolf")
  expect speech(tab).starts_with("Ha! That first goes wrong in 803 days")
  expect tab.texts(css(".parting .ours span")) == ["36th of Yip, Year 7"]
  ask(tab, "896")
  expect speech(tab).ends_with("the 30th of Snooze, Year 7")
  tab.type("Extra days: which month", "Snooze")

  break_seal(tab)
  expect speech(tab).ends_with("the 25th of Snooze, Year 959")
  for button in ["Use that", "Tell the sheep"] { tab.click(button) }
  expect tab.texts(css(".verdict p"))
    == ["The dinner is in 122,883 days, just as you said.", "9 questions, against a par of 10"]
  expect tab.count(css(".verdict .earned")) == 3
}

// The fingerprints in puzzle.tests are taken from native code, and the page runs as JavaScript.
test "the page invents the same puzzles as the rules' tests do" {
  // The Countess's No. 3 and Grandmother's No. 11 have their feasts in the extra month.
  (opponent, chosen) = (each(regulars), each(3, 11, 9999))
  expected = puzzle.Puzzle(opponent, chosen)
  tab = open_game(Game(opponent, chosen))
  ask(tab, "{expected.days_left}")
  expect speech(tab).ends_with("be the {words.date(opponent.names(), expected.feast)}")
  break_seal(tab)
  expect speech(tab).ends_with("on the {words.date(opponent.names(), expected.feast)}")
  tell_the_sheep(tab, "{expected.days_left}")
  expect tab.has_text(css(".verdict"), "in {words.days(expected.days_left)}, just as you said.")
}

test "no run of clicks and typing makes the page panic" {
  set_time_limit(120s)
  open_tab("/").run_random_steps(80)
}
