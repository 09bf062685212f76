// What an inventor does and reads in the workshop, for its tests to share.
import json
import test_tabs { BrowserTab, css, open_blank_tab }
import ../draft { Draft }
import ./forms { fen_months, field, fill, invent_months, most_of_the_fens_leaps }

pub fn open_draft(draft: Draft) -> BrowserTab {
  tab = open_blank_tab()
  tab.store(:local, "wolf.draft", json.encode(draft))
  tab.visit("/")
  tab.click("Be the wolf")
  tab
}

pub fn invent_the_fen(tab: BrowserTab) {
  tab.click("Be the wolf")
  invent_months(tab, fen_months)
  fill(tab, :workshop, most_of_the_fens_leaps)
  fill(tab, :workshop, [
    ("Extra days: unless every", "50"),
    ("Extra month: name", "Eel"),
    ("Feast: day", "5"),
    ("Feast: month", "Eel"),
    ("Feast: year", "501"),
    ("Par", "12"),
  ])
}

// Gives the link without its site, as a test's tab is opened.
pub fn made_link(tab: BrowserTab) -> Text {
  tab.click("Make the link")
  address = tab.value("The link")
  expect tab.copied() == address and tab.is_visible("Copied. Send it to a friend.")
  expect address.starts_with("http")
  "/#{address.cut_text("/#").1 else panic("a link leads to the top of the site")}"
}

// A list of months reads as the one that's chosen.
pub fn shown_in(tab: BrowserTab, label: Str) -> Text {
  value = tab.value(field(:workshop, label))
  if not label.ends_with(" month") { return value }
  tab.texts(css(".workshop [aria-label='{label}'] option[value='{value}']")).join("")
}

pub fn total(tab: BrowserTab) -> Text { tab.texts(css(".total")).join("") }

pub fn is_held_up(tab: BrowserTab) -> Bool {
  total(tab) == "There's no count and no link until you mend what's marked in red."
    and tab.is_disabled("Make the link")
}

pub fn mistakes(tab: BrowserTab) -> List<Text> { tab.texts(css(".workshop .reading.danger")) }

// Gives what a marked field points to as its explanation.
pub fn explanation(tab: BrowserTab, label: Str) -> Text? {
  if tab.attribute(field(:workshop, label), "aria-invalid") != "true" { return none }
  tab.texts(css("#{try tab.attribute(field(:workshop, label), "aria-describedby")}")).join("")
}

pub const repeated_name = "Another month has that name. Capitals make no difference. "
  + "Nor do extra spaces or invisible characters."
