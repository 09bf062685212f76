import test_tabs { BrowserTab, css }
import ../testing/player { ask, break_seal, tell_the_sheep, visit }
import ../testing/screens {
  Band, Screen, all_of, is_in_sight, mouse_window, narrow_window, open_on,
}

with test_tabs

fn above_the_bar(tab: BrowserTab) -> Band {
  Band { top: 0.0, bottom: tab.bounding_box(css("nav[aria-label='Jump to']")).y }
}

// A step would scroll to its target, so this first checks that there's no need.
fn jump_to(tab: BrowserTab, label: Str, screen: Screen) {
  button = css("nav button", text: label)
  expect is_in_sight(tab, button, all_of(screen))
  tab.click(button)
}

test "in a small window, the question, the notebook and the sheet are each one click away" {
  screen = each(narrow_window, mouse_window(844, 390))
  tab = open_on(screen, "/")
  visit(tab, each(1, 4))
  for days in ["40", "1,000,000", "999,999,999,999,999"] { ask(tab, days) }
  tab.scroll_by(css("#question"), 0.0, 9999.0)
  expect is_in_sight(tab, css(".offer"), above_the_bar(tab))
    and not is_in_sight(tab, css("#question"), above_the_bar(tab))

  stops = [("Question", "#question"), ("Notebook", "#notebook > svg"), ("Your calendar", ".months")]
  for stop in [0, 1, 2, 1, 0, 2, 0] {
    (label, part) = stops[stop]
    jump_to(tab, label, screen)
    expect is_in_sight(tab, css(part), above_the_bar(tab))
  }

  // An upright window has room for the wolf's reply too.
  if screen.height > screen.width { expect is_in_sight(tab, css("#speech"), above_the_bar(tab)) }
}

test "once the questions are over, the first button leads to the answer, and then to the verdict" {
  tab = open_on(narrow_window, "/")
  break_seal(tab)
  expect tab.is_disabled("Notebook")
  for label in ["Your calendar", "Answer"] { jump_to(tab, label, narrow_window) }
  expect is_in_sight(tab, css("#answer"), above_the_bar(tab))
  tell_the_sheep(tab, "5")
  for label in ["Your calendar", "Verdict"] { jump_to(tab, label, narrow_window) }
  expect is_in_sight(tab, css("#verdict"), above_the_bar(tab))
}

test "a wide window has no bar" {
  tab = open_on(mouse_window(1280, 800), "/")
  expect not tab.is_visible("Notebook")
  tab.resize(narrow_window.width, narrow_window.height)
  expect tab.is_visible("Notebook")
}
