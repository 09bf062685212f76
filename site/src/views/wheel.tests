import test_tabs { BrowserTab, css, open_tab }

with test_tabs

fn rim(tab: BrowserTab, class: Str) -> (Text?, Text?) {
  arc = css(".rim.{class}")
  (tab.attribute(arc, "stroke-dashoffset"), tab.attribute(arc, "stroke-dasharray"))
}

test "the wheel shows the year that the question falls in, with its extra days" {
  tab = open_tab("/")
  tab.type("Days in Yip", "20")
  tab.type("Extra days: every", "3")
  tab.type("Extra days: how many days", "2")
  tab.type("Extra days: which month", "Nibble")
  expect tab.texts(css("svg .number")) == ["1"] and tab.texts(css("svg .size")) == ["110 days"]
  expect tab.count(css(".rim.extra_days")) == 0

  tab.type(css("#question"), "272")
  expect tab.texts(css("svg .number")) == ["3"] and tab.texts(css("svg .size")) == ["112 days"]
  expect rim(tab, "month-1") == ("-20", "30 112")
  expect rim(tab, "extra_days") == ("-50", "2 112")
  expect rim(tab, "month-2") == ("-52", "30 112")

  // Day 272 is the 53rd of its year, and the middle of that is 52.5 / 112 of a turn.
  expect tab.attribute(css(".hand"), "style")?.contains("168.75deg") == true
  expect tab.texts(css(".aim p")) == ["By your calendar, that's the 1st of"]
}

test "aiming counts the days to the middle of a month" {
  tab = open_tab("/")
  tab.type("Month to ask about", "Pounce")
  expect tab.value(css("#question")) == "74"
  tab.type("Year to ask about", "101")
  expect tab.value(css("#question")) == "12,074"
  tab.click(css("svg .name", text: "Yip"))
  expect tab.value(css("#question")) == "12,014"
}
