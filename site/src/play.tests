import json
import test_tabs { BrowserTab, css, open_blank_tab }
import ./app { speech }
import ./rules/game { Game }
import ./views/masthead
import ./views/verdict { tell_the_sheep }
import ./words

with test_tabs

fn open_save(save: Str, browser: Str = "tab") -> BrowserTab {
  tab = open_blank_tab(browser: browser)
  tab.store(:local, "wolf", save)
  tab.visit("/")
  tab
}

pub fn open_game(game: Game, browser: Str = "tab") -> BrowserTab {
  open_save(`{"current":` + json.encode(game) + "}", browser: browser)
}

// The first version of the page wrote this, partway through a game with the Cub.
const first_save = `{"current":{"wolf":"grizzle","number":1,"sheet":{"months":[30,30,30,30,30],`
  + `"extra_days":{"days":1,"after":0},"extra_month":{"days":10,"after":0}},"moves":[],`
  + `"stage":"asking"},"waiting":[{"wolf":"cub","number":1,"sheet":{"months":[30,30,30,30],`
  + `"extra_days":{"days":1,"after":0,"period":7},"extra_month":{"days":10,"after":0}},`
  + `"moves":[{"asked":40},{"showed":{"months":[30,30,30,30],"extra_days":{"cycle":{"period":7},`
  + `"after":0,"days":1}}}],"latest":{"showed":{"months":[30,30,30,30],"extra_days":`
  + `{"cycle":{"period":7},"after":0,"days":1}}},"stage":"invited"}],`
  + `"fewest_questions":[["cub",15]]}`

test "a game that the first version saved goes on, with the same answers and the same feast" {
  tab = open_save(first_save)
  expect tab.count(css("[role=tab] .earned")) == 2
  masthead.visit(tab, 1)
  expect tab.texts(css(".answers .theirs"))
    == ["30th of Yip, Year 1", "31st of Yip, Year 1", "6th of Nibble, Year 1"]
  expect tab.value("Extra days: every") == "7"
  tell_the_sheep(tab, "122,883")
  expect tab.has_text(css(".verdict"), "4 questions, against a par of 10")
  expect tab.count(css("[role=tab] .earned")) == 3
}

// The fingerprints in puzzle.tests are taken from native code, and the page runs as JavaScript.
test "the page invents the same puzzles as the rules' tests do" {
  // The Countess's No. 3 and Grandmother's No. 11 have their feasts in the extra month.
  (opponent, chosen) = (each(Wolf.all), each(3, 11, 9999))
  puzzle = Puzzle(opponent, chosen)
  var game = Game(opponent, chosen)
  game.break_seal()
  tab = open_game(game)
  expect speech(tab).ends_with("on the {words.date(opponent, puzzle.feast)}")
  tell_the_sheep(tab, "{puzzle.days_left}")
  expect tab.has_text(css(".verdict"), "in {words.days(puzzle.days_left)}, just as you said.")
}
