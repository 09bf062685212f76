// What a player does at the table, for the page tests to share.
import test_tabs { BrowserTab, css }

pub fn ask(tab: BrowserTab, days: Str) {
  tab.type("What day is it, Wolf, in…", days)
  tab.click("Ask")
}

pub fn speech(tab: BrowserTab) -> Text { tab.texts(css(".speech p")).join(" ") }

pub fn break_seal(tab: BrowserTab) {
  tab.click("Break the seal")
  tab.click("Break it")
}

pub fn tell_the_sheep(tab: BrowserTab, days: Str) {
  tab.type(css("#answer"), days)
  tab.click("Tell the sheep")
}

// The Cub is first, and the Stranger is fifth.
pub fn visit(tab: BrowserTab, place: Int) { tab.click(css("[role=tab]:nth-of-type({place})")) }

pub fn start_number(tab: BrowserTab, number: Str) {
  tab.click("New calendar")
  tab.type(css("dialog input"), number)
  tab.click("Start")
}
