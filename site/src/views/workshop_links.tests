// "Make the link", and the game that it gives a friend. Opening links is in sharing.tests.
import test_tabs { css, open_tab }
import ../draft { Draft, fen_draft }
import ../rules/link { fen_code }
import ../testing/drafts { invent_the_fen, is_held_up, made_link, mistakes, open_draft, total }
import ../testing/forms { fill, invent_months }
import ../testing/player { ask, break_seal, speech, tell_the_sheep }
import ../testing/screens { narrow_window, open_on }

with test_tabs

test "the Fen's link is a first try for a friend, and practice for its inventor" {
  tab = open_tab("/")
  invent_the_fen(tab)
  address = made_link(tab)
  expect address == "/#wolf={fen_code}" and tab.count(css("[role=tab]")) == 4
  friend = open_tab(address, browser: "friend")
  expect friend.is_visible("An invented calendar") and not friend.is_visible("Practice")

  tab.visit(address)
  expect tab.is_visible("Practice") and not tab.is_visible("Make the link")
  break_seal(tab)
  tell_the_sheep(tab, "46,319")
  expect tab.is_visible("The sheep are elsewhere!") and tab.count(css(".verdict .bells")) == 0
}

test "a draft alone doesn't meet its calendar, and a link doesn't spoil a game under way" {
  tab = open_draft(fen_draft())
  tab.visit("/#wolf={fen_code}")
  ask(tab, "100")
  tab.click("Be the wolf")
  tab.visit(made_link(tab))
  break_seal(tab)
  tell_the_sheep(tab, "46,319")
  expect tab.count(css(".verdict .earned")) == 3
}

test "any change to the draft takes the link off the screen, even if it's undone" {
  tab = open_draft(fen_draft())
  _ = made_link(tab)
  match each(0..7) {
    0 => fill(tab, :workshop, [("Par", "13"), ("Par", "12")])
    1 => tab.type("Name of month 1", "Mud ")
    2 => tab.type("Feast: month", "Mud")
    3 => fill(tab, :workshop, [("Extra month: which month", "Reed")])
    4 => tab.click("Add a month")
    5 => tab.click("Remove month 3")
    else => open_tab("/?workshop").type("Par", "13")
  }

  expect tab.count(css("#link")) == 0 and tab.is_enabled("Make the link")
}

test "our own calendar can be invented and played in a narrow window" {
  set_time_limit(120s)
  tab = open_on(narrow_window, "/")
  tab.click("Be the wolf")
  for _ in 3..12 { tab.click("Add a month") }
  invent_months(tab, [
    ("January", 31), ("February", 28), ("March", 31), ("April", 30), ("May", 31), ("June", 30),
    ("July", 31), ("August", 31), ("September", 30), ("October", 31), ("November", 30),
    ("December", 31),
  ])
  fill(tab, :workshop, [
    ("Extra days: which month", "February"),
    ("Extra days: every", "4"),
    ("Extra days: except every", "100"),
    ("Extra days: unless every", "400"),
    ("Feast: day", "29"),
    ("Feast: month", "February"),
    ("Feast: year", "900"),
  ])
  expect is_held_up(tab) and mistakes(tab)[0].starts_with("The 29th of February, Year 900 doesn't")
  tab.type("Feast: year", "800")
  expect total(tab) == "The feast is in 291,887 days."
  address = made_link(tab)
  (link_box, window_box) = (tab.bounding_box(css("#link")), tab.bounding_box(css(".workshop")))
  expect link_box.y + link_box.height <= 641.0 and window_box.x + window_box.width <= 360.0
  for part in ["html", ".workshop", ".bench"] { expect not tab.overflows_horizontally(css(part)) }

  friend = open_on(narrow_window, address, browser: "friend")
  ask(friend, "1,000,000")
  expect speech(friend).ends_with("the 29th of November, Year 2,738")
  expect not friend.overflows_horizontally(css("html"))
}

test "two months of one day make a puzzle" {
  tab = open_draft(Draft())
  tab.click("Remove month 3")
  invent_months(tab, [("Tick", 1), ("Tock", 1)])
  fill(tab, :workshop, [("Feast: month", "Tock"), ("Feast: year", "400")])
  expect total(tab) == "The feast is in 799 days."
  friend = open_tab(made_link(tab), browser: "friend")
  break_seal(friend)
  tell_the_sheep(friend, "799")
  expect friend.is_visible("The sheep are elsewhere!")
  expect friend.texts(css(".reveal li")) == ["Tick 1, Tock 1.", "There are no leaps."]
}

test "extra days come before an extra month that follows the same month" {
  tab = open_tab("/?workshop")
  tab.click("Remove month 3")
  invent_months(tab, [("Ash", 10), ("Elm", 10)])
  fill(tab, :workshop, [
    ("Extra days: how many days", "2"),
    ("Extra days: every", "2"),
    ("Extra month: name", "Oak"),
    ("Extra month: how many days", "5"),
    ("Extra month: every", "2"),
    ("Feast: day", "5"),
    ("Feast: month", "Oak"),
    ("Feast: year", "400"),
  ])
  expect total(tab) == "The feast is in 9,389 days."
  friend = open_tab(made_link(tab), browser: "friend")
  for days in ["31", "32", "37", "47"] { ask(friend, days) }
  expect friend.texts(css(".theirs"))
    == ["12th of Ash, Year 2", "1st of Oak, Year 2", "1st of Elm, Year 2", "1st of Ash, Year 3"]
}
