import test_tabs { BrowserTab, css, open_tab, wait }
import ../rules/calendar { Day }
import ../testing/forms { cub_months, fill_months }
import ../testing/player { ask }
import ../testing/screens { narrow_window, open_on }

with test_tabs

// Gives what's written on the chart at some height, from left to right.
fn written_at(tab: BrowserTab, y: Int) -> List<Text> { tab.texts(css("svg text[y='{y}']")) }

fn is_at(tab: BrowserTab, dot: Str, x: Int, y: Int) -> Bool {
  tab.attribute(css(dot), "style")?.contains("{x}px {y}px") == true
}

test "a dot lies on the grid lines that bear its day and its drift" {
  tab = open_tab("/")
  fill_months(tab, cub_months)
  tab.type("Days in Yip", "25")
  ask(tab, "100")

  // Day 100 is 376 * ln(6) / ln(5001) = 79 across, and 10 days are 72 * ln(21) / ln(201) = 41 up.
  // A label's baseline is 4 below its line.
  expect is_at(tab, ".dot", 123, 45) and tab.name_of(css(".dot")) == "In 100 days: 10 days short"
  expect tab.texts(css("text.across[x='123']")) == ["100"] and written_at(tab, 49) == ["10"]
  expect tab.count(css(".grid[x1='123'][x2='123']")) == 1
  expect tab.count(css(".grid[y1='45'][y2='45']")) == 1
  expect written_at(tab, 27) == ["days short"] and written_at(tab, 153) == ["days over"]

  tab.type("Days in Yip", "45")
  expect is_at(tab, ".dot", 123, 127) and written_at(tab, 131) == ["10"]
}

test "the axes grow to hold the furthest day, and a drift that's over" {
  tab = open_tab("/")
  fill_months(tab, cub_months)
  tab.type("Extra days: every", "2")

  // The player has 1/2 - 1/7 of a day too many in each of 1.1 trillion years.
  ask(tab, "143,000,000,000,000")
  expect tab.texts(css("text.across"))[..8]
    == ["1e15", "1T", "1B", "1M", "100k", "10k", "1k", "100"]
  expect tab.texts(css("text.up")) == ["1T", "1T", "10M", "10M", "100", "100", "10", "10", "0"]
}

test "the trail passes by a date that the player's calendar lacks" {
  tab = open_tab("/")
  for days in ["0", "34"] { ask(tab, days) }
  expect tab.count(css(".dot")) == 2 and tab.attribute(css(".trail"), "points") == "44,86"
}

test "the first million days keep two thirds of the width, and further is never to the left" (
  furthest: Day,
  one: Day,
  other: Day,
) {
  across = day_axis.covering([furthest, one, other])
  expect x_of(across, 1_000_000) - left >= (width + 12.0) * 2.0 / 3.0
  expect left <= x_of(across, min(one, other)) <= x_of(across, max(one, other)) <= left + width
}

test "in a narrow window, a 15-digit question leaves room for the near dots" {
  tab = open_on(narrow_window, "/")
  for days in ["40", "1,000,000", "999,999,999,999,999"] { ask(tab, days) }
  wait(1s)
  line = tab.bounding_box(css(".zero"))
  second = tab.bounding_boxes(css(".mark"))[1]
  expect second.x + second.width / 2.0 >= line.x + line.width * 2.0 / 3.0
}

test "however far the chart reaches, the labels of its days don't overlap" {
  tab = open_tab("/")
  for power in 5..=15 {
    ask(tab, "{10.pow(power) - 1}")
    labels = tab.bounding_boxes(css("text.across[y='216']"))
      .sorted_by(box => box.x.to_int_clamped(0, 9999))
    expect labels.size >= 5
    for i in 1..labels.size { expect labels[i - 1].x + labels[i - 1].width < labels[i].x }
  }
}

// No calendar has a year of 1,400 days, so none drifts further than this.
type Drift = Int where -1_000_000_000_000_000_000 <= it <= 1_000_000_000_000_000_000

test "drifts of up to 100 days keep a third of each side, and more is never lower" (
  one: Drift,
  other: Drift,
) {
  up = drift_axis.covering([10.pow(each(0..=18)), one, other])
  side = zero - 6.0
  expect zero - y_of(up, 100) >= side / 3.0 and y_of(up, -100) - zero >= side / 3.0
  expect 6.0 < y_of(up, max(one, other)) <= y_of(up, min(one, other)) < zero + side
}

test "one huge drift leaves room for a small one" {
  tab = open_tab("/")
  fill_months(tab, cub_months)
  tab.type("Days in Yip", "25")
  for days in ["100", "999,999,999,999,999"] { ask(tab, days) }

  // 10 days are 72 * 0.4 * ln(21) / ln(201) = 17 up, and 100 days are 29.
  expect tab.attribute(css(".trail"), "points")?.starts_with("91,69 ") == true
  expect written_at(tab, 73) == ["10"] and written_at(tab, 61) == ["100"]
}

test "however far the chart reaches, the labels of its drifts are a line apart" {
  up = drift_axis.covering([10.pow(each(0..=18))])
  heights = drift_ticks(up).map(power => y_of(up, 10.pow(power))) + [zero]
  for i in 1..heights.size { expect heights[i] - heights[i - 1] >= 11.0 }
}
