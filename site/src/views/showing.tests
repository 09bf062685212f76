import test_tabs { css, open_tab }
import ../app { fill_cub_months, speech }

with test_tabs

test "a wrong calendar is shown its first wrong day, until it's right" {
  tab = open_tab("/")
  tab.click("Show it to the wolf")
  expect speech(tab) == "Ha! That first goes wrong in 30 days, on the 31st of Yip, Year 1"
  expect tab.texts(css(".parting span"))
    == ["30th of Yip, Year 1", "31st of Yip, Year 1", "1st of Nibble, Year 1"]

  // The picture was of the calendar as it stood, but the notebook keeps its two days.
  fill_cub_months(tab)
  expect tab.count(css(".parting")) == 0 and tab.texts(css(".day")) == ["29", "30"]

  tab.type("Extra days: every", "7")
  tab.click("Show it to the wolf")
  expect tab.texts(css(".parting strong")) == ["803 days"]
  expect tab.texts(css(".parting span"))
    == ["35th of Yip, Year 7", "1st of Nibble, Year 7", "36th of Yip, Year 7"]

  tab.type("Extra days: which month", "Snooze")
  tab.click("Show it to the wolf")
  expect speech(tab).ends_with("It's my calendar exactly!")
  expect tab.count(css(".parting")) == 0
    and tab.texts(css(".drift")) == List.filled(4, Text("Agrees"))
}

test "the wolf doesn't vouch for a calendar that's been changed since he saw it" {
  tab = open_tab("/")
  fill_cub_months(tab)
  tab.type("Extra days: every", "7")
  tab.type("Extra days: which month", "Snooze")
  tab.click("Show it to the wolf")
  tab.type("Days in Yip", "36")
  tab.reload()
  expect speech(tab) == "The one you showed me was just like mine, but… You've changed it since!"

  tab.type("Days in Yip", "35")
  expect speech(tab).ends_with("It's my calendar exactly!")
}
