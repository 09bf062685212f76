import test_tabs { css, open_tab }
import ../rules/invention { fen }
import ../testing/forms { build_cub_calendar, cub_months, fill_months }
import ../testing/player { ask, break_seal, speech, start_number, tell_the_sheep, visit }
import ../testing/saves { open_game }

with test_tabs

test "the right calendar counts the days, and saves the sheep" {
  tab = open_tab("/")
  ask(tab, "40")
  build_cub_calendar(tab)
  tab.click("Show it to the wolf")
  break_seal(tab)
  expect speech(tab).ends_with("25th of Snooze, Year 959")
  tab.click("Use that")
  tab.click("Tell the sheep")
  expect tab.texts(css(".verdict p"))
    == ["The dinner is in 122,883 days, just as you said.", "4 questions, against a par of 10"]
  expect tab.count(css(".verdict .earned")) == 3 and tab.count(css(".sheep")) == 0
  expect tab.texts(css(".reveal li"))
    == ["Yip 35, Nibble 31, Pounce 33, Snooze 29.", "Snooze gains 1 day every 7 years."]
  expect tab.is_visible("Yours is the same, on every day for ever.")

  tab.click("Meet Old Grizzle")
  expect speech(tab).ends_with("1st of Sleet, Year 1")
  expect tab.count(css("[role=tab]:first-of-type .earned")) == 3 and tab.count(css(".earned")) == 3
}

test "showings count against the bells, though they fill little of the notebook" {
  tab = open_tab("/")
  for days in ["1", "2", "3", "4"] {
    tab.type("Days in Snooze", days)
    tab.click("Show it to the wolf")
  }

  break_seal(tab)
  tell_the_sheep(tab, "122883")
  expect tab.has_text(css(".verdict"), "12 questions, against a par of 10")
  expect tab.count(css(".verdict .earned")) == 2 and tab.count(css("[role=tab] .earned")) == 2
}

test "one day out loses, and shows where the calendar went wrong" {
  tab = open_tab("/")
  fill_months(tab, cub_months)
  tab.type("Extra days: every", "7")
  break_seal(tab)
  tab.click("Use that")
  tab.click("Tell the sheep")
  tab.reload()
  expect tab.texts(css(".verdict p"))
    == ["The dinner is in 122,883 days. You said 122,884, which is 1 day too late."]
  expect tab.texts(css(".parting strong")) == ["803 days"]
  expect tab.count(css(".delighted .sheep")) == 4 and tab.is_disabled("Days in Yip")

  tab.click("Play another calendar")
  expect tab.value("Days in Yip") == "30" and not tab.is_visible("Calendar No. 1")
  expect tab.count(css(".earned")) == 0
}

test "the focus follows the game, but looking in on another wolf doesn't move it" {
  tab = open_tab("/")
  break_seal(tab)
  expect tab.is_focused(css("#answer"))
  tell_the_sheep(tab, "5")
  expect tab.is_focused(css("#verdict"))

  cub = css("[role=tab]:first-of-type")
  tab.press_in(cub, "right")
  tab.press("left")
  expect tab.is_focused(cub) and tab.is_visible("Run, sheep, run!")
}

test "a wrong number loses, even with the right calendar, and every part of the page says so" {
  (said, error) = each(("0", "122,883 days too early"), ("122,882", "1 day too early"))
  tab = open_tab("/")
  build_cub_calendar(tab)
  break_seal(tab)
  tell_the_sheep(tab, said)
  expect tab.texts(css(".verdict p"))
    == ["The dinner is in 122,883 days. You said {said}, which is {error}."]
  expect speech(tab) == "It's the 25th of Snooze, Year 959, and that means… Dinner time!"
  expect tab.texts(css(".onward button")) == ["Play another calendar"]
  expect tab.count(css(".earned")) == 0
}

test "the right number wins, and the wrong calendar behind it is shown its parting, once" {
  tab = open_tab("/")
  tab.click("Show it to the wolf")
  break_seal(tab)
  expect tab.count(css(".reveal")) == 0

  // By the player's calendar, the feast follows 958 years of 120 days, and 114 days more.
  expect tab.texts(css(".count span")) == ["By your calendar, it's 115,074 days."]
  tell_the_sheep(tab, "122,883")
  expect speech(tab) == "It's the 25th of Snooze, Year 959, and… Where is everybody?"
  expect tab.name_of(css(".verdict .bells")) == "3 of 3 bells"
  expect tab.count(css(".parting")) == 1
  expect tab.texts(css(".reveal .parting p")) == [
    "The day before, in both 30th of Yip, Year 1",
    "The wolf's 31st of Yip, Year 1",
    "Yours 1st of Nibble, Year 1",
  ]
}

test "an answer that was read off a lost game earns no bells" {
  tab = open_tab("/")
  break_seal(tab)
  tell_the_sheep(tab, "5")
  start_number(tab, "1")
  tab.reload()
  expect tab.is_visible("Calendar No. 1 Practice")
  break_seal(tab)
  tell_the_sheep(tab, "122,883")
  expect tab.is_visible("The sheep are elsewhere!")
  expect tab.count(css(".earned")) == 0 and tab.count(css(".verdict .bells")) == 0
  expect tab.has_text(css(".verdict"), "This was practice, since you'd met this calendar before.")
}

test "the Stranger's bells go by the inventor's par, and no tab gains any" {
  (questions, earned) = each((12, 3), (13, 2), (25, 1))
  var played = game.with_stranger(fen())
  for day in 0..questions { played.make(:asked(day)) }
  tab = open_game(played)
  break_seal(tab)
  tell_the_sheep(tab, "46,319")
  expect tab.has_text(css(".verdict"), "{questions} questions, against a par of 12")
  expect tab.count(css(".verdict .earned")) == earned and tab.count(css(".earned")) == earned
  expect tab.count(css("[role=tab]")) == 5 and tab.count(css("[role=tab] .bells")) == 4
  expect tab.texts(css(".tools button")) == ["Be the wolf", "How to play"]
  expect tab.texts(css(".onward button")) == ["Be the wolf"]
  expect tab.texts(css(".reveal li")) == [
    "Mud 20, Reed 61, Frost 9.",
    "Reed gains 2 days every 2 years, except every 10, unless it's every 50.",
    "Eel, of 7 days, follows Mud every 3 years, except every 12.",
  ]
  tab.click(css(".onward button"))
  expect tab.is_visible("Add a month")
}

test "a win leads on to the next wolf" {
  tab = open_tab("/")
  visit(tab, 2)
  break_seal(tab)
  tell_the_sheep(tab, "137 375")
  expect tab.texts(css(".onward button")) == ["Meet The Countess", "Play another calendar"]
  tab.click("Meet The Countess")
  expect tab.texts(css(".score span")) == ["Calendar No. 1", "0 questions · par 18"]
  break_seal(tab)
  tell_the_sheep(tab, "164872")
  expect tab.is_visible("The sheep are elsewhere!") and tab.is_visible("Meet Grandmother")
}

test "Grandmother's verdict doesn't lead to the Stranger" {
  tab = open_game(game.with_stranger(fen()))
  visit(tab, 4)
  break_seal(tab)
  tell_the_sheep(tab, "145,272")
  expect tab.is_visible("The sheep are elsewhere!")
  expect tab.texts(css(".onward button")) == ["Play another calendar"]
}
