import test_tabs { css, open_tab }
import ./rules/wolf { regulars }
import ./testing/player { ask, break_seal, speech, tell_the_sheep }
import ./testing/saves { open_game }
import ./words

with test_tabs

// The fingerprints in puzzle.tests are taken from native code, and the page runs as JavaScript.
test "the page invents the same puzzles as the rules' tests do" {
  // The Countess's No. 3 and Grandmother's No. 11 have their feasts in the extra month.
  (opponent, chosen) = (each(regulars), each(3, 11, 9999))
  expected = puzzle.Puzzle(opponent, chosen)
  tab = open_game(Game(opponent, chosen))
  ask(tab, "{expected.days_left}")
  expect speech(tab).ends_with("be the {words.date(opponent.names(), expected.feast)}")
  break_seal(tab)
  expect speech(tab).ends_with("on the {words.date(opponent.names(), expected.feast)}")
  tell_the_sheep(tab, "{expected.days_left}")
  expect tab.has_text(css(".verdict"), "in {words.days(expected.days_left)}, just as you said.")
}

test "no run of clicks and typing makes the page panic" {
  set_time_limit(120s)
  open_tab("/").run_random_steps(80)
}
