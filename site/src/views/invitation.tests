import test_tabs { BrowserTab, css, open_tab, role }
import ../rules/game { Game }
import ../rules/sheet { Rule }
import ../testing/forms { build_cub_calendar, fill, fill_months }
import ../testing/player { break_seal, tell_the_sheep, visit }
import ../testing/saves { open_game }

with test_tabs

test "the feast is a secret until the seal is broken, and then there are no more questions" {
  tab = open_tab("/")
  tab.click("Break the seal")
  tab.click("Not yet")
  expect tab.is_visible("Ask") and tab.is_visible("Show it to the wolf")
  expect not tab.screen().contains("959")

  break_seal(tab)
  tab.reload()
  expect tab.screen().contains("959")
  expect not tab.is_visible("Ask") and not tab.is_visible("Show it to the wolf")
}

test "a blank answer isn't the one answer, and the calendar can still be mended" {
  tab = open_tab("/")
  break_seal(tab)
  tab.click("Tell the sheep")
  expect tab.count(role(:alert)) == 1 and tab.count(css(".verdict")) == 0

  tab.type("Days in Snooze", "24")
  expect tab.texts(css(".count")) == ["Your calendar has no such date, and the wolf's does."]
  tell_the_sheep(tab, "122,000")
  expect tab.has_text(css(".verdict"), "which is 883 days too early.")
}

test "an answer whose first group of digits is amiss isn't the one answer" {
  tab = open_tab("/")
  break_seal(tab)
  tell_the_sheep(tab, each("0,500", "0122,883"))
  expect tab.texts(role(:alert)) == ["Give a whole number of days, such as 40 or 12,500."]
  expect tab.count(css(".verdict")) == 0
}

const answer = css("#answer")

fn offer(tab: BrowserTab) -> Text { tab.texts(css(".count")).join("") }

fn offer_of(days: Str) -> Text { "By your calendar, it's {days} days. Use that" }

// The Cub's period is really 7.
fn open_with_wrong_period() -> BrowserTab {
  tab = open_tab("/")
  build_cub_calendar(tab, period: "8")
  break_seal(tab)
  tab
}

test "a count that was used leaves the answer when the calendar is mended" {
  tab = open_with_wrong_period()
  tab.click("Use that")
  expect tab.value(answer) == "122,866"
  tab.type("Extra days: every", "7")
  expect offer(tab) == offer_of("122,883") and tab.value(answer) == ""
  tab.click("Tell the sheep")
  expect tab.count(css(".verdict")) == 0

  tab.click("Use that")
  tab.click("Tell the sheep")
  expect tab.is_visible("The sheep are elsewhere!")
}

test "it also leaves when a leap is moved, and when there's no count" {
  tab = open_with_wrong_period()
  tab.type("Extra days: every", "7")
  tab.click("Use that")
  tab.type("Extra days: which month", "Yip")
  expect offer(tab) == offer_of("122,884") and tab.value(answer) == ""
  tab.click("Use that")
  tab.type("Days in Yip", "350")
  expect not tab.is_visible("Use that") and tab.value(answer) == ""
}

test "a number that was typed or edited stays, even if it's the count" {
  tab = open_with_wrong_period()
  if each(true, false) {
    tab.type(answer, "122,866")
  } else {
    tab.click("Use that")
    for key in ["end", "backspace", "6"] { tab.press_in(answer, key) }
  }

  tab.type("Extra days: every", "7")
  expect offer(tab) == offer_of("122,883") and tab.value(answer) == "122,866"
}

test "the days to the feast aren't counted while there's a typo" {
  tab = open_tab("/")
  build_cub_calendar(tab)
  break_seal(tab)
  expect tab.is_visible("By your calendar, it's 122,883 days.")
  tab.type("Extra days: every", "10000")
  expect not tab.screen().contains("By your calendar, it's") and not tab.is_visible("Use that")
  expect tab.has_text(css(".count"), "until you mend what's marked in red.")
  expect tab.texts(css(".reading")) == ["“every” needs a whole number from 2 to 9,999."]
  tab.type("Extra days: every", "7")
  expect tab.is_visible("By your calendar, it's 122,883 days.") and tab.is_visible("Use that")
}

// Old Grizzle's No. 1 has these months. Howl gains 3 days every 8 years, except every 32.
const grizzle_months: List<(Text, Int)> = [
  ("Sleet", 24), ("Gristle", 38), ("Prowl", 40), ("Bramble", 22), ("Howl", 32),
]

const left_out = "Your calendar can't count the days until you mend the exception that's left out."

test "there's no count while an exception is left out, but an answer can still be typed" {
  tab = open_tab("/")
  visit(tab, 2)
  fill_months(tab, grizzle_months)
  fill(tab, :sheet, [
    ("Extra days: how many days", "3"),
    ("Extra days: which month", "Howl"),
    ("Extra days: every", "8"),
    ("Extra days: except every", "33"),
  ])
  break_seal(tab)
  expect offer(tab) == left_out
  tab.reload()
  expect offer(tab) == left_out and not tab.is_visible("Use that")

  tab.type("Extra days: except every", "32")
  expect offer(tab) == offer_of("137,375")
  tab.click("Use that")
  tab.type("Extra days: except every", "33")
  expect offer(tab) == left_out and tab.value(answer) == ""
  tell_the_sheep(tab, "137,375")
  expect tab.is_visible("The sheep are elsewhere!")
}

fn open_grizzle_invitation() -> BrowserTab {
  var played = Game(:grizzle, 1)
  for index, (_, days) in grizzle_months { played.change_sheet(:month(index, days)) }
  played.change_sheet(:rule(:extra_days, Rule { days: 3, after: 4, period: 8, skip: 32 }))
  played.break_seal()
  open_game(played)
}

// Each field can be put back as it began, so a count may go and then come again.
const writings: List<(Text, Text)> = [
  ("Days in Sleet", "24"),
  ("Days in Sleet", "25"),
  ("Days in Sleet", "250"),
  ("Days in Howl", "32"),
  ("Days in Howl", "1"),
  ("Extra days: how many days", "3"),
  ("Extra days: how many days", ""),
  ("Extra days: which month", "Howl"),
  ("Extra days: which month", "Sleet"),
  ("Extra days: which month", "Gristle"),
  ("Extra days: every", "8"),
  ("Extra days: every", "4"),
  ("Extra days: every", "7"),
  ("Extra days: every", ""),
  ("Extra days: except every", "32"),
  ("Extra days: except every", "33"),
  ("Extra days: except every", "8"),
  ("Extra days: except every", ""),
]

type Step = write(which: u8, is_in_other_tab: Bool) | use_that | type_the_count | edit | reload
type Steps = List<Step> where it.size <= 6

fn count_on_offer(tab: BrowserTab) -> Text? {
  Text(try (try offer(tab).strip_prefix("By your calendar, it's ")).strip_suffix(" days. Use that"))
}

// This is one change, where typing would pass through other counts on its way.
fn write(tab: BrowserTab, which: Int) {
  (label, text) = writings[which % writings.size]
  if label.ends_with("which month") or text == "" { return tab.type(label, text) }
  tab.press_in(label, "ctrl+a")
  tab.paste(label, text)
  expect tab.value(label) == text
}

fn number_in(tab: BrowserTab, label: Str) -> Int? { tab.value(label).to_int() }

// Counts a year at a time from what the fields read, unless the sheet complains of any of them.
fn count_by_hand(tab: BrowserTab) -> Text? {
  if tab.count(css("#sheet .danger")) > 0 { return none }
  grizzle = Game(:grizzle, 1)
  feast = grizzle.puzzle().feast
  :ordinary(feast_month) = feast.month else panic("he has no extra month")
  plain = grizzle.names().months.filter_map(name => number_in(tab, "Days in {name}"))
  after = try number_in(tab, "Extra days: which month")
  extra = try number_in(tab, "Extra days: how many days")
  (period, skip) = (number_in(tab, "Extra days: every"), number_in(tab, "Extra days: except every"))
  var days = feast.day - 1
  for year in 1..=feast.year {
    var lengths = copy plain
    if divides(period, year) and not divides(skip, year) { lengths[after] += extra }
    if year == feast.year and lengths[feast_month] < feast.day { return none }
    days += if year == feast.year { lengths[..feast_month].sum() } else { lengths.sum() }
  }

  days.with_commas()
}

fn divides(period: Int?, year: Int) -> Bool { period is some(years) and year % years == 0 }

test "a count is for the sheet as it reads, and stays in the answer just while it's on offer" (
  steps: Steps,
) {
  tab = open_grizzle_invitation()
  var expected = "", is_players_own = false
  for step in [Step.use_that] + steps {
    match step {
      :write(which, is_in_other_tab) =>
        write(if is_in_other_tab { open_tab("/") } else { tab }, which)
      :use_that => if count_on_offer(tab) is some(count) {
        tab.click("Use that")
        expected = count
        is_players_own = false
      }
      :type_the_count => if count_on_offer(tab) is some(count) {
        tab.type(answer, count)
        expected = count
        is_players_own = true
      }
      :edit => {
        for key in ["end", "0"] { tab.press_in(answer, key) }
        expected.add("0")
        is_players_own = true
      }
      :reload => {
        tab.reload()
        expected = ""
      }
    }

    expect count_on_offer(tab) == count_by_hand(tab)
    if not is_players_own and count_on_offer(tab) != expected { expected = "" }
    expect tab.value(answer) == expected
  }
}
