import test_tabs { css, open_tab }
import ../rules/game { Game }
import ../testing/forms { cub_months, fill_months }
import ../testing/player { ask }
import ../testing/saves { open_game }
import ../testing/screens { mouse_window, open_on }

with test_tabs

test "the notebook compares each answer with the calendar as it is now" {
  tab = open_tab("/")
  for days in ["89,700", "40", "34", "40"] { ask(tab, days) }
  expect tab.texts(css(".day")) == ["34", "40", "89,700"]
  expect tab.texts(css(".theirs"))
    == ["35th of Yip, Year 1", "6th of Nibble, Year 1", "1st of Yip, Year 701"]
  expect tab.texts(css(".ours")) == [
    "Yours: 5th of Nibble, Year 1",
    "Yours: 11th of Nibble, Year 1",
    "Yours: 1st of Pounce, Year 748",
  ]
  expect tab.texts(css(".drift")) == ["Not in your calendar", "5 days short", "5,700 days short"]
  expect tab.texts(css(".pace")) == ["8.14 days a year"]
  expect tab.texts(css(".latest")) == ["40"]
  expect tab.texts(css(".newest")) == ["Last answer: 5 days short"]

  fill_months(tab, cub_months)
  expect tab.texts(css(".drift")) == ["Agrees", "Agrees", "100 days short"]
  expect tab.texts(css(".pace")) == ["1 day in 7 years"]
  expect tab.texts(css(".tally")) == ["Your calendar fits 2 of 3 answers"]

  tab.type("Extra days: every", "5")
  expect tab.texts(css(".drift")) == ["Agrees", "Agrees", "40 days over"]
}

test "the chart puts a dot above, on or below the line, or in the lane for missing dates" {
  tab = open_tab("/")
  expect tab.count(css(".dot")) == 0
  for days in ["0", "100", "100,000"] { ask(tab, days) }
  fill_months(tab, cub_months)

  // The last answer is in Year 781, after 111 extra days, so the axis reaches to 1,000. That puts
  // it 72 * ln(223) / ln(2001) = 51 above the line, and day 100 is 376 * ln(6) / ln(5001) = 79
  // across.
  expect tab.attribute(css(".trail"), "points") == "44,86 123,86 420,35"
  expect tab.count(css(".dot.agrees")) == 2
  expect tab.texts(css("text.across"))[..4] == ["100k", "10k", "1k", "100"]
  expect tab.texts(css("text.up")) == ["1k", "1k", "100", "100", "10", "10", "0"]
  expect tab.texts(css(".newest")) == ["Last answer: 111 days short, which is 1 day in 7.03 years"]

  // A rule for every 6 years has added 130 by then, and 72 * ln(39) / ln(201) is 50.
  tab.type("Extra days: every", "6")
  expect tab.attribute(css(".trail"), "points") == "44,86 123,86 420,136"

  tab.type("Days in Snooze", "1")
  expect tab.attribute(css(".dot.missing:has(circle:only-of-type)"), "style")
      ?.contains("123px 178px")
    == true
}

test "only the answers that the calendar gets wrong are marked, and given the player's own date" {
  tab = open_tab("/")
  ask(tab, "10")
  expect tab.count(css(".tally.success")) == 1
  ask(tab, "40")
  expect tab.count(css(".tally.success")) == 0
  expect tab.texts(css(".drift.success")) == ["Agrees"]
  expect tab.texts(css(".drift.danger")) == ["5 days short"]
  expect tab.texts(css(".ours")) == ["Yours: 11th of Nibble, Year 1"]
}

test "the answers past the first hundred are on a second page" {
  var game = Game(:cub, 1)
  for day in 0..=100 { game.make(:asked(day)) }
  tab = open_game(game)
  expect tab.count(css(".day")) == 100
  tab.click("Next page")
  expect tab.texts(css(".day")) == ["100"]
}

test "a date that the player lacks is put down to their calendar, and not to the wolf" {
  tab = open_tab("/")
  ask(tab, "34")
  expect tab.texts(css(".answers th")) == ["In days", "The wolf says", "Drift"]
  expect tab.texts(css(".theirs")) == ["35th of Yip, Year 1"]
  expect tab.texts(css(".drift")) == ["Not in your calendar"]
  expect tab.texts(css(".newest")) == ["Last answer: not in your calendar"]
  expect tab.texts(css(".lane")) == ["not in your calendar"]
  expect tab.name_of(css(".dot")) == "In 34 days: Not in your calendar"
}

test "in a narrow window, a long number breaks only after a comma" {
  set_time_limit(120s)
  tab = open_on(mouse_window(each(320, 360, 390), 640), "/")
  ask(tab, "897,000,000,000,000")
  expect tab.texts(css(".day span")) == ["897,", "000,", "000,", "000,", "000"]
  expect tab.texts(css(".theirs span")) == ["1st of Yip,", "Year 7,", "000,", "000,", "000,", "001"]
  expect tab.texts(css(".ours span"))[1..] == ["Year 7,", "475,", "000,", "000,", "001"]
  expect tab.texts(css(".drift span")) == ["57,", "000,", "000,", "000,", "000 days short"]

  // Each group is on one line, though its number isn't.
  for number in [".day", ".theirs", ".ours", ".drift"] {
    boxes = tab.bounding_boxes(css("{number} span"))
    for index, part in tab.texts(css("{number} span")) {
      expect part.has(' ') or boxes[index].height < 24.0
    }

    expect boxes[4].y > boxes[1].y
  }

  expect not tab.overflows_horizontally(css(".answers"))
}
