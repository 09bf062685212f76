import test_tabs { BrowserTab, css, open_tab, role, wait }
import ./rules/calendar { Calendar }
import ./rules/game { Game }
import ./rules/invention {
  fen, fen_calendar, fen_feast, fen_in_disguise, fen_names, invented, tick_tock,
}
import ./rules/link { fen_code, fen_numbers, forged }
import ./testing/forms { fen_months, fill, fill_months, most_of_the_fens_leaps }
import ./testing/player { ask, break_seal, speech, tell_the_sheep, visit }
import ./testing/saves { link_to, saved_game, sleep_through }

with test_tabs

const unread = "That link can't be read, so nothing has changed. Ask your friend to send it again."
const question = "Replace the Stranger's puzzle?"

fn seated(tab: BrowserTab) -> Text { tab.texts(css("[role=tab][aria-selected=true]")).join("") }

test "a friend opens the Fen, hears its dates, and wins" {
  tab = open_tab("/#wolf={fen_code}")
  expect seated(tab) == "The Stranger" and tab.count(css(".wolf.stranger")) == 1
  expect tab.texts(css(".score span")) == ["An invented calendar", "0 questions · par 12"]
  for days in ["100", "172", "202", "1,000,000"] { ask(tab, days) }
  expect tab.texts(css(".theirs")) == [
    "11th of Mud, Year 2",
    "63rd of Reed, Year 2",
    "1st of Eel, Year 3",
    "9th of Reed, Year 10,801",
  ]

  tab.reload()
  break_seal(tab)
  expect speech(tab).ends_with("5th of Eel, Year 501")
  tell_the_sheep(tab, "46,319")
  expect tab.has_text(css(".verdict"), "4 questions, against a par of 12")
  expect tab.count(css(".verdict .earned")) == 3 and tab.count(css("[role=tab] .earned")) == 0

  // Its own link resumes a finished game, and another replaces it unasked.
  visit(tab, 1)
  tab.visit(link_to(fen()))
  expect tab.count(css(".verdict .earned")) == 3
  tab.visit(link_to(fen_in_disguise()))
  expect tab.texts(css(".score span")) == ["An invented calendar Practice", "0 questions · par 30"]
  tab.visit(
    link_to(invented(fen_names, 12, Calendar { ..fen_calendar, months: [20, 61, 10] }, fen_feast))
  )
  expect tab.texts(css(".score span")) == ["An invented calendar", "0 questions · par 12"]
}

test "the Stranger says where a calendar parts from his" {
  tab = open_tab(link_to(fen()))
  fill_months(tab, fen_months)
  tab.click("Show it to the wolf")
  expect tab.texts(css(".parting strong")) == ["171 days"]
  expect tab.texts(css(".parting span"))[1..] == ["62nd of Reed, Year 2", "1st of Frost, Year 2"]

  fill(tab, :sheet, most_of_the_fens_leaps)
  tab.click("Show it to the wolf")
  expect tab.texts(css(".parting strong")) == ["4,615 days"]
  expect tab.texts(css(".parting .theirs span")) == ["62nd of Reed, Year 50"]
  expect tab.is_visible("6 questions · par 12")

  tab.type("Extra days: unless every", "50")
  tab.click("Show it to the wolf")
  expect speech(tab).ends_with("It's my calendar exactly!")
}

test "the shortest year is counted to the furthest day, and the sheet offers every leap" {
  tab = open_tab(link_to(tick_tock()))
  expect tab.texts(css(".periods label > span:first-child")).join(", ")
    == "every, except every, unless every, every, except every, unless every"
  tab.click("Ask the old ewe")
  ask(tab, "999,999,999,999,999")
  expect speech(tab).ends_with("the 1st of Tock, Year 500,000,000,000,000")

  // That's 499,999,999,999,999 years of 198 days, and 99 more, less the days that were asked.
  fill_months(tab, [("Tick", 99), ("Tock", 99)])
  expect tab.texts(css(".drift")) == ["97,999,999,999,999,902 days over"]
}

test "the other games wait, and a link that's been dealt with isn't opened again" {
  tab = open_tab("/")
  expect tab.count(role(:tab)) == 4
  ask(tab, "100")
  cub = saved_game(tab)
  tab.visit(link_to(fen()))
  ask(tab, "100")
  visit(tab, 1)
  tab.reload()
  expect saved_game(tab) == cub and seated(tab) == "The Cub" and tab.address() == "/"

  tab.visit(link_to(fen()))
  expect tab.texts(css(".day")) == ["100"] and tab.texts(css(".theirs")) == ["11th of Mud, Year 2"]

  saved = tab.stored(:local, "wolf")
  tab.visit(link_to(tick_tock()))
  tab.reload()
  expect tab.is_visible(question)
  if each(true, false) { tab.click("Keep my game") } else { tab.press("escape") }
  tab.reload()
  expect not tab.is_visible(question) and tab.stored(:local, "wolf") == saved

  tab.visit(link_to(tick_tock()))
  tab.click("Replace it")
  expect tab.value("Days in Tock") == "30" and not tab.is_visible("Practice")
  tab.visit(link_to(fen()))
  expect tab.is_visible("Practice") and tab.count(css(".day")) == 0
}

test "a game that's waiting is asked about too, and declining leaves the player where they were" {
  tab = open_tab(link_to(fen()))
  break_seal(tab)
  visit(tab, 2)
  saved = tab.stored(:local, "wolf")
  tab.visit(link_to(fen_in_disguise()))
  tab.click("Keep my game")
  expect seated(tab) == "Old Grizzle" and tab.stored(:local, "wolf") == saved
}

test "a yes to replacing a game doesn't throw away what another tab has done since" {
  first = open_tab(link_to(fen()))
  ask(first, "100")
  second = open_tab(link_to(tick_tock()))
  ask(first, "200")
  second.click("Replace it")
  expect first.texts(css(".day")) == ["100", "200"] and second.is_visible(question)
  second.click("Replace it")
  expect first.value("Days in Tock") == "30"
}

test "a tab that's fallen behind asks about a game that it hasn't seen" {
  var played = game.with_stranger(fen())
  played.make(:asked(100))
  tab = sleep_through(Game(:cub, 1), played)
  tab.visit(link_to(tick_tock()))
  tab.click("Keep my game")
  expect saved_game(tab) == played
}

test "what was half typed for one invention doesn't carry over to the next" {
  tab = open_tab(link_to(fen()))
  tab.type("Days in Frost", "100")
  tab.type(css("#question"), "12")
  tab.visit(link_to(tick_tock()))
  expect tab.value(css("#question")) == "" and tab.is_enabled("Show it to the wolf")
}

// An earlier version made this, with the months "Red Moon" and "Red  Moon".
const twins_code =
  "BmNgqOmV-hjl25De-yEmpBFnvGonrVIwPfPoAibfyAdWEKthsO4MUjsY1PUyK17pEADL3lzPjvCQF6vlc1fda2c3"

test "a link that can't be read says so, and changes nothing" {
  var numbers = copy fen_numbers
  numbers[13] = 504
  fragment = each<Text>(
    "wolf={fen_code[..fen_code.size - 1]}",
    "wolf={fen_code[..9]}x{fen_code[10..]}",
    "wolf={fen_code[..9]}%{fen_code[10..]}",
    "wolf={forged(numbers, fen_names)}",
    "wolf={twins_code}",
    "wolf=",
    "golf={fen_code}",
  )
  tab = open_tab("/")
  if each(true, false) { ask(tab, "40") }
  (keys, saved) = (tab.stored_keys(:local), tab.stored(:local, "wolf"))
  tab.visit("/#{fragment}")
  expect tab.is_visible(unread) and tab.count(role(:tab)) == 4
  expect tab.stored_keys(:local) == keys and tab.stored(:local, "wolf") == saved
  tab.reload()
  expect not tab.is_visible(unread)
}

test "the notice of a bad link stays until another is opened" {
  tab = open_tab("/#wolf=x")
  tab.visit("/#wolf=y")
  wait(1h)
  expect tab.count(css(".toast"), showing: unread) == 1
  tab.visit(link_to(fen()))
  expect not tab.is_visible(unread) and seated(tab) == "The Stranger"
}

test "a link closes the choice of a numbered calendar for good" {
  tab = open_tab("/")
  tab.click("New calendar")
  tab.visit(link_to(fen()))
  visit(tab, 1)
  expect tab.count(css("dialog")) == 0
}
