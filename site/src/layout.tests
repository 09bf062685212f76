// The whole page on small screens. How one part fits is tested beside its own view.
import test_tabs { BrowserTab, css }
import ./rules/game
import ./rules/invention { fen, long_winded, tick_tock }
import ./rules/wolf
import ./testing/forms { field, fill, fill_months, selector }
import ./testing/player { ask, break_seal, tell_the_sheep, visit }
import ./testing/saves { link_to }
import ./testing/screens { mouse_window, narrow_window, open_game_on, open_on, tight_screens }
import ./views/inputs { Form }

with test_tabs

test "the page fits a narrow window, even with the longest answer" {
  tab = open_on(mouse_window(360, 740), "/")
  tab.click(css("[role=tab]:last-of-type"))
  ask(tab, "999,999,999,999,999")
  tab.click("Show it to the wolf")
  expect not tab.overflows_horizontally(css("html"))
  expect not tab.overflows_horizontally(css(".answers"))
}

test "the Stranger's game fits a narrow window, even with the widest names and the longest answer" {
  set_time_limit(120s)
  tab = open_game_on(narrow_window, game.with_stranger(long_winded()))
  for days in ["130", "999,999,999,999,999"] { ask(tab, days) }
  fill_months(tab, [("Snowdropping", 31), ("Thundersleet", 28), ("Meadowsweets", 31)])
  for label in ["Ask the old ewe", "Show it to the wolf"] { tab.click(label) }
  for part in ["html", ".wolves", ".answers", ".parting", "aside", "#sheet"] {
    expect not tab.overflows_horizontally(css(part))
  }

  break_seal(tab)
  tell_the_sheep(tab, "5")
  for part in ["html", ".reveal"] { expect not tab.overflows_horizontally(css(part)) }
}

// Fills each of a form's number fields with the widest number that it allows.
fn fill_to_the_limit(tab: BrowserTab, form: Form, months: [Text]) {
  var widest: List<(Text, Text)> = months.map(name => ("Days in {name}", "99"))
  for rule in ["Extra days", "Extra month"] {
    widest.push(("{rule}: how many days", "99"))
    for lead in ["every", "except every", "unless every"] {
      widest.push(("{rule}: {lead}", "9,999"))
    }
  }

  widest.extend([("Feast: day", "198"), ("Feast: year", "999"), ("Par", "99")])
  present = widest.filter(((label, _)) => tab.count(field(form, label)) > 0)
  fill(tab, form, present)
  expect present.size == tab.count(css("{selector(form)} input[inputmode=numeric]"))
}

fn expect_nothing_cut_off(tab: BrowserTab) {
  for part in ["input", "fieldset", ".periods", ".entry", ".column", "html"] {
    expect not tab.overflows_horizontally(css(part))
  }
}

test "on any screen, each field of a sheet or the workshop shows its widest number in full" {
  set_time_limit(120s)
  tab = open_on(each(tight_screens), link_to(fen()))

  // These periods fit one another, so the line below them spells out all three.
  for rule in ["Extra days", "Extra month"] {
    fill(tab, :sheet, [
      ("{rule}: every", "1111"),
      ("{rule}: except every", "3333"),
      ("{rule}: unless every", "9999"),
    ])
  }

  expect tab.count(css(".periods input")) == 6
  expect_nothing_cut_off(tab)

  tab.visit(link_to(tick_tock()))
  fill_to_the_limit(tab, :sheet, tick_tock().names.months)
  expect_nothing_cut_off(tab)

  // Hers has the most months of the sheets that set them four to a row.
  visit(tab, 4)
  fill_to_the_limit(tab, :sheet, wolf.Regular(:grandmother).names().months)
  tab.click("Be the wolf")
  fill_to_the_limit(tab, :workshop, ["month 1", "month 2", "month 3"])
  expect_nothing_cut_off(tab)
}

test "on any screen, the question, the aim and the answer show their widest numbers in full" {
  set_time_limit(120s)
  tab = open_on(each(tight_screens), link_to(tick_tock()))
  fill_months(tab, [("Tick", 1), ("Tock", 1)])
  tab.type(css("#question"), "999,999,999,999,999")
  expect tab.value("Year to ask about") == "500000000000000"
  expect_nothing_cut_off(tab)

  break_seal(tab)
  tab.type(css("#answer"), "999,999,999,999,999")
  expect_nothing_cut_off(tab)

  // What's too long to be an answer doesn't widen the page.
  tab.paste(css("#answer"), "9".repeat(60))
  for part in [".entry", "html"] { expect not tab.overflows_horizontally(css(part)) }
}
