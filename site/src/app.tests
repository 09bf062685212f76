import test_tabs { BrowserTab, css, open_tab, role }
import ./rules/invention { tick_tock }
import ./rules/wolf { regulars }
import ./testing/forms { Form, field, fill, fill_months }
import ./testing/player { ask, break_seal, speech, tell_the_sheep, visit }
import ./testing/saves { link_to, open_game }
import ./testing/screens { mouse_window, open_on, tight_screens }
import ./words

with test_tabs

test "the wolf names the date for near and distant days" {
  tab = open_tab("/")
  expect speech(tab).ends_with("Today is the 1st of Yip, Year 1")
  ask(tab, "40")
  expect speech(tab) == "In 40 days? That will be the 6th of Nibble, Year 1"
  ask(tab, "896")
  expect speech(tab) == "In 896 days? That will be the 30th of Snooze, Year 7"
  ask(tab, "897,000,000,000,000")
  expect speech(tab).ends_with("the 1st of Yip, Year 7,000,000,000,001")
  ask(tab, "0")
  expect speech(tab) == "Today? Why, it's the 1st of Yip, Year 1"
}

test "a question that isn't a number of days is explained, and kept to be mended" {
  tab = open_tab("/")
  ask(tab, "-3")
  expect tab.texts(role(:alert)) == ["Give a whole number of days, such as 40 or 12,500."]
  expect tab.value(css("#question")) == "-3"
  ask(tab, "1000000000000000")
  expect tab.texts(role(:alert)) == ["Even a wolf runs out of sun. Keep it to 15 digits."]
  ask(tab, "3")
  expect tab.count(role(:alert)) == 0 and tab.value(css("#question")) == ""
}

test "a question whose first group of digits is amiss is refused, and costs nothing" {
  tab = open_tab("/")
  ask(tab, each("0,500", "1234,500"))
  expect tab.texts(role(:alert)) == ["Give a whole number of days, such as 40 or 12,500."]
  expect tab.is_visible("0 questions · par 10")
  ask(tab, "1,000")
  expect speech(tab).ends_with("the 5th of Snooze, Year 8")
}

test "the page fits a narrow window, even with the longest answer" {
  tab = open_on(mouse_window(360, 740), "/")
  tab.click(css("[role=tab]:last-of-type"))
  ask(tab, "999,999,999,999,999")
  tab.click("Show it to the wolf")
  expect not tab.overflows_horizontally(css("html"))
  expect not tab.overflows_horizontally(css(".answers"))
}

// Fills each of a form's number fields with the widest number that it allows.
fn fill_to_the_limit(tab: BrowserTab, form: Form, months: [Text]) {
  var widest: List<(Text, Text)> = months.map(name => ("Days in {name}", "99"))
  for rule in ["Extra days", "Extra month"] {
    widest.push(("{rule}: how many days", "99"))
    for lead in ["every", "except every", "unless every"] {
      widest.push(("{rule}: {lead}", "9,999"))
    }
  }

  widest.extend([("Feast: day", "198"), ("Feast: year", "999"), ("Par", "99")])
  present = widest.filter(((label, _)) => tab.count(field(form, label)) > 0)
  fill(tab, form, present)
  expect present.size == tab.count(css("{form.selector} input[inputmode=numeric]"))
}

fn expect_nothing_cut_off(tab: BrowserTab) {
  for part in ["input", "fieldset", ".entry", ".column", "html"] {
    expect not tab.overflows_horizontally(css(part))
  }
}

test "on any screen, each field of a sheet or the workshop shows its widest number in full" {
  set_time_limit(120s)
  tab = open_on(each(tight_screens), link_to(tick_tock()))
  fill_to_the_limit(tab, :sheet, tick_tock().names.months)
  expect_nothing_cut_off(tab)

  // Hers has the most months of the sheets that set them four to a row.
  visit(tab, 4)
  fill_to_the_limit(tab, :sheet, wolf.Regular(:grandmother).names().months)
  tab.click("Be the wolf")
  fill_to_the_limit(tab, :workshop, ["month 1", "month 2", "month 3"])
  expect_nothing_cut_off(tab)
}

test "on any screen, the question, the aim and the answer show their widest numbers in full" {
  set_time_limit(120s)
  tab = open_on(each(tight_screens), link_to(tick_tock()))
  fill_months(tab, [("Tick", 1), ("Tock", 1)])
  tab.type(css("#question"), "999,999,999,999,999")
  expect tab.value("Year to ask about") == "500000000000000"
  expect_nothing_cut_off(tab)

  break_seal(tab)
  tab.type(css("#answer"), "999,999,999,999,999")
  expect_nothing_cut_off(tab)

  // What's too long to be an answer doesn't widen the page.
  tab.paste(css("#answer"), "9".repeat(60))
  for part in [".entry", "html"] { expect not tab.overflows_horizontally(css(part)) }
}

// The fingerprints in puzzle.tests are taken from native code, and the page runs as JavaScript.
test "the page invents the same puzzles as the rules' tests do" {
  // The Countess's No. 3 and Grandmother's No. 11 have their feasts in the extra month.
  (opponent, chosen) = (each(regulars), each(3, 11, 9999))
  expected = puzzle.Puzzle(opponent, chosen)
  tab = open_game(Game(opponent, chosen))
  ask(tab, "{expected.days_left}")
  expect speech(tab).ends_with("be the {words.date(opponent.names(), expected.feast)}")
  break_seal(tab)
  expect speech(tab).ends_with("on the {words.date(opponent.names(), expected.feast)}")
  tell_the_sheep(tab, "{expected.days_left}")
  expect tab.has_text(css(".verdict"), "in {words.days(expected.days_left)}, just as you said.")
}

test "no run of clicks and typing makes the page panic" {
  set_time_limit(120s)
  open_tab("/").run_random_steps(80)
}
