import json
import test_tabs { BrowserTab, css, open_tab }
import ../rules/progress { having_met_all_but }
import ../testing/player { ask, break_seal, speech, start_number, tell_the_sheep, visit }
import ../testing/saves { open_save }
import ../testing/screens {
  Band, Screen, is_in_sight, mouse_window, open_on, phone, tight_screens, touch_screen,
}

with test_tabs

test "each wolf keeps its own game, and a half-typed question is left behind" {
  tab = open_tab("/")
  ask(tab, "40")
  tab.click("Show it to the wolf")
  tab.type(css("#question"), "12")
  visit(tab, 3)
  expect tab.texts(css(".score span")) == ["Calendar No. 1", "0 questions · par 18"]
  expect tab.value(css("#question")) == "" and tab.count(css(".day")) == 0
  expect tab.texts(css(".rule legend")) == ["Extra month: Pudding"]

  visit(tab, 1)
  expect tab.texts(css(".score span")) == ["Calendar No. 1", "4 questions · par 10"]
  expect tab.texts(css(".day")) == ["29", "30", "40"]
}

test "a calendar is chosen by its number, and canceling loses nothing" {
  tab = open_tab("/")
  ask(tab, "40")
  tab.click("New calendar")
  tab.click("Cancel")
  expect tab.texts(css(".day")) == ["40"]

  tab.click("New calendar")
  tab.type(css("dialog input"), each("0", ""))
  tab.click("Start")
  expect tab.is_visible("Calendar No. 1")
  tab.type(css("dialog input"), "2")
  tab.click("Start")
  expect tab.is_visible("Calendar No. 2") and tab.count(css(".day")) == 0

  // The cub's second calendar begins with a month of 20 days.
  ask(tab, "40")
  expect speech(tab).ends_with("21st of Nibble, Year 1")
}

test "a new calendar warns of the notes that it throws away, and drops a half-typed question" {
  tab = open_tab("/")
  tab.type(css("#question"), "12")
  tab.click("New calendar")
  expect tab.has_text(css("dialog"), "Your notes on No. 1 will be thrown away.")
  tab.click("Start")
  expect tab.value(css("#question")) == ""

  break_seal(tab)
  tell_the_sheep(tab, "5")
  tab.click("New calendar")
  expect not tab.has_text(css("dialog"), "thrown away")
}

test "only a calendar that's been met is practice, and only with its own wolf" {
  tab = open_tab("/")
  ask(tab, "100")
  expect speech(tab).ends_with("2nd of Snooze, Year 1")
  start_number(tab, "2")
  start_number(tab, "1")
  expect tab.is_visible("Calendar No. 1 Practice")
  visit(tab, 2)
  expect tab.is_visible("Calendar No. 1") and not tab.is_visible("Practice")
  visit(tab, 1)
  expect tab.is_visible("Practice")

  start_number(tab, "2")
  expect tab.is_visible("Calendar No. 2") and not tab.is_visible("Practice")
  break_seal(tab)
  tell_the_sheep(tab, "99,143")
  expect tab.count(css(".verdict .earned")) == 3 and tab.count(css("[role=tab] .earned")) == 3
  expect not tab.has_text(css(".verdict"), "practice")
}

test "the dialog warns of practice once there's been a question, a showing or a broken seal" {
  tab = open_tab("/")
  tab.type("Days in Yip", "35")
  tab.click("New calendar")
  tab.type(css("dialog input"), "1")
  expect not tab.has_text(css("dialog"), "practice")
  tab.click("Cancel")

  match each(0..4) {
    0 => ask(tab, "40")
    1 => tab.click("Show it to the wolf")
    2 => break_seal(tab)
    else => {
      break_seal(tab)
      tell_the_sheep(tab, "5")
    }
  }

  tab.click("New calendar")
  tab.type(css("dialog input"), "1")
  expect tab.has_text(css("dialog"), "You've met No. 1 before, so it would be practice")
  tab.type(css("dialog input"), "12")
  expect not tab.has_text(css("dialog"), "practice")
}

test "the page offers the one calendar that hasn't been met" {
  var played = having_met_all_but([4321])
  played.break_seal()
  played.answer(5)
  tab = open_save(json.encode(played))
  tab.click("New calendar")
  expect tab.value(css("dialog input")) == "4321" and not tab.has_text(css("dialog"), "practice")
  tab.click("Cancel")
  tab.click("Play another calendar")
  expect tab.is_visible("Calendar No. 4321")

  ask(tab, "40")
  tab.click("New calendar")
  expect tab.has_text(css("dialog"), "practice")
}

test "the help explains the workshop" {
  tab = open_tab("/")
  tab.click("How to play")
  expect tab.has_text(css("dialog"), "In the workshop, invent your own months")
  expect tab.has_text(css("dialog"), "Once you've answered a puzzle, “Copy from the table” fills")
}

// The part of the open dialog that's on the screen.
fn in_dialog(tab: BrowserTab, screen: Screen) -> Band {
  frame = tab.bounding_box(css("dialog"))
  Band { top: max(frame.y, 0.0), bottom: min(frame.y + frame.height, F64(screen.height)) }
}

test "the help opens at its title every time, and Got it and Escape close it" {
  set_time_limit(120s)
  screen = each(phone, touch_screen(390, 844), mouse_window(1280, 600))
  tab = open_on(screen, "/")
  for is_by_key in [false, true, false] {
    tab.click("How to play")
    expect is_in_sight(tab, css(".help h2"), in_dialog(tab, screen))
    expect is_in_sight(tab, css(".help p:first-of-type"), in_dialog(tab, screen))
    tab.scroll_by(css("dialog"), 0.0, 5000.0)
    expect is_in_sight(tab, "Got it", in_dialog(tab, screen))
      and not is_in_sight(tab, css(".help h2"), in_dialog(tab, screen))
    if is_by_key { tab.press("escape") } else { tab.click("Got it") }
    expect tab.count(css("dialog")) == 0
  }
}

test "whatever a button of the masthead or the envelope opens, it opens at its title" {
  set_time_limit(120s)
  screen = each(tight_screens)
  tab = open_on(screen, "/")
  for button in tab.texts(css(".tools button, .envelope button")) {
    tab.click(button)
    expect is_in_sight(tab, css("dialog h2"), in_dialog(tab, screen))
    tab.press("escape")
  }
}
