import test_tabs { BrowserTab, css, open_tab }
import ../app { ask, fill_cub_months }

with test_tabs

// Gives what's written on the chart at some height, from left to right.
fn written_at(tab: BrowserTab, y: Int) -> List<Text> { tab.texts(css("svg text[y='{y}']")) }

fn is_at(tab: BrowserTab, dot: Str, x: Int, y: Int) -> Bool {
  tab.attribute(css(dot), "style")?.contains("{x}px {y}px") == true
}

test "a dot lies on the grid lines that bear its day and its drift" {
  tab = open_tab("/")
  fill_cub_months(tab)
  tab.type("Days in Yip", "25")
  ask(tab, "100")

  // Day 100 is 376 * ln(6) / ln(5001) = 79 across, and 10 days are 72 * ln(21) / ln(201) = 41 up.
  // A label's baseline is 4 below its line.
  expect is_at(tab, ".dot", 123, 45) and tab.name_of(css(".dot")) == "In 100 days: 10 days short"
  expect tab.texts(css("text.across[x='123']")) == ["100"] and written_at(tab, 49) == ["10"]
  expect tab.count(css(".grid[x1='123'][x2='123']")) == 1
  expect tab.count(css(".grid[y1='45'][y2='45']")) == 1
  expect written_at(tab, 27) == ["days short"] and written_at(tab, 153) == ["days over"]

  tab.type("Days in Yip", "45")
  expect is_at(tab, ".dot", 123, 127) and written_at(tab, 131) == ["10"]
}

test "the axes grow to hold the furthest day, and a drift that's over" {
  tab = open_tab("/")
  fill_cub_months(tab)
  tab.type("Extra days: every", "2")

  // The player has 1/2 - 1/7 of a day too many in each of 1.1 trillion years.
  ask(tab, "143,000,000,000,000")
  expect tab.texts(css("text.across"))[..7] == ["1e15", "10T", "100B", "1B", "10M", "100k", "1k"]
  expect tab.texts(css("text.up")) == ["1T", "1T", "100M", "100M", "10k", "10k", "0"]
}

test "the trail passes by a date that the player's calendar lacks" {
  tab = open_tab("/")
  for days in ["0", "34"] { ask(tab, days) }
  expect tab.count(css(".dot")) == 2 and tab.attribute(css(".trail"), "points") == "44,86"
}
