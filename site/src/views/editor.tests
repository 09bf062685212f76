import test_tabs { css, open_tab }

with test_tabs

test "the sheet says what its rule means, and is kept through a reload" {
  tab = open_tab("/")
  expect tab.texts(css(".reading")) == ["Not in use until you say how often."]
  tab.type("Days in Nibble", "31")
  tab.type("Extra days: every", "7")
  tab.type("Extra days: which month", "Snooze")
  expect tab.texts(css(".reading")) == ["In years 7, 14…"]

  tab.reload()
  expect ["Days in Yip", "Days in Nibble", "Extra days: every", "Extra days: which month"].map(
    field => tab.value(field)
  ) == ["30", "31", "7", "3"]

  tab.type("Extra days: every", "")
  expect tab.texts(css(".reading")) == ["Not in use until you say how often."]
}

// The sheet follows each key, so "100" has been 10 on the way.
test "a length that no month can have gives way to the last one that it could" {
  tab = open_tab("/")
  (typed, kept) = each(("0", "30"), ("", "30"), ("100", "10"))
  tab.type("Days in Yip", typed)
  tab.focus("Days in Nibble")
  expect tab.value("Days in Yip") == kept
  tab.reload()
  expect tab.value("Days in Yip") == kept
}
