import test_tabs { BrowserTab, css, open_tab }
import ../app { fill_cub_months }
import ./verdict { break_seal }

with test_tabs

const answer = css("#answer")

fn offer(tab: BrowserTab) -> Text { tab.texts(css(".count")).join("") }

fn offer_of(days: Str) -> Text { "By your calendar, it's {days} days. Use that" }

// The Cub's period is really 7.
fn open_with_wrong_period() -> BrowserTab {
  tab = open_tab("/")
  fill_cub_months(tab)
  tab.type("Extra days: which month", "Snooze")
  tab.type("Extra days: every", "8")
  break_seal(tab)
  tab
}

test "a count that was used leaves the answer when the calendar is mended" {
  tab = open_with_wrong_period()
  tab.click("Use that")
  expect tab.value(answer) == "122,866"
  tab.type("Extra days: every", "7")
  expect offer(tab) == offer_of("122,883") and tab.value(answer) == ""
  tab.click("Tell the sheep")
  expect tab.count(css(".verdict")) == 0

  tab.click("Use that")
  tab.click("Tell the sheep")
  expect tab.is_visible("The sheep are elsewhere!")
}

test "it also leaves when a leap is moved, and when there's no count" {
  tab = open_with_wrong_period()
  tab.type("Extra days: every", "7")
  tab.click("Use that")
  tab.type("Extra days: which month", "Yip")
  expect offer(tab) == offer_of("122,884") and tab.value(answer) == ""
  tab.click("Use that")
  tab.type("Days in Yip", "350")
  expect not tab.is_visible("Use that") and tab.value(answer) == ""
}

test "a number that was typed or edited stays, even if it's the count" {
  tab = open_with_wrong_period()
  if each(true, false) {
    tab.type(answer, "122,866")
  } else {
    tab.click("Use that")
    for key in ["end", "backspace", "6"] { tab.press_in(answer, key) }
  }

  tab.type("Extra days: every", "7")
  expect offer(tab) == offer_of("122,883") and tab.value(answer) == "122,866"
}
