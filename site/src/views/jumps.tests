import test_tabs { BrowserTab, css, open_tab }
import ../testing/player { ask, break_seal, tell_the_sheep, visit }

with test_tabs

fn is_in_sight(tab: BrowserTab, part: Str) -> Bool {
  (box, bar) = (tab.bounding_box(css(part)), tab.bounding_box(css("nav[aria-label='Jump to']")))
  box.y >= 0.0 and box.y + box.height <= bar.y
}

// A step would scroll to its target, so this first checks that there's no need.
fn jump_to(tab: BrowserTab, label: Str, height: Int) {
  box = tab.bounding_box(css("nav button", text: label))
  expect box.y >= 0.0 and box.y + box.height <= F64(height)
  tab.click(css("nav button", text: label))
}

test "on a phone, the question, the notebook and the sheet are each one tap away" {
  (width, height) = each((360, 640), (844, 390))
  tab = open_tab("/")
  tab.resize(width, height)
  visit(tab, each(1, 4))
  for days in ["40", "1,000,000", "999,999,999,999,999"] { ask(tab, days) }
  tab.scroll_by(css("#question"), 0.0, 9999.0)
  expect is_in_sight(tab, ".offer") and not is_in_sight(tab, "#question")

  stops = [("Question", "#question"), ("Notebook", "#notebook > svg"), ("Your calendar", ".months")]
  for stop in [0, 1, 2, 1, 0, 2, 0] {
    (label, part) = stops[stop]
    jump_to(tab, label, height)
    expect is_in_sight(tab, part)
  }

  // An upright phone has room for the wolf's reply too.
  if height > width { expect is_in_sight(tab, "#speech") }
}

test "once the questions are over, the first tap leads to the answer, and then to the verdict" {
  tab = open_tab("/")
  tab.resize(360, 640)
  break_seal(tab)
  expect tab.is_disabled("Notebook")
  for label in ["Your calendar", "Answer"] { jump_to(tab, label, 640) }
  expect is_in_sight(tab, "#answer")
  tell_the_sheep(tab, "5")
  for label in ["Your calendar", "Verdict"] { jump_to(tab, label, 640) }
  expect is_in_sight(tab, "#verdict")
}

test "a wide window has no bar" {
  tab = open_tab("/")
  tab.resize(1280, 800)
  expect not tab.is_visible("Notebook")
  tab.resize(360, 640)
  expect tab.is_visible("Notebook")
}
