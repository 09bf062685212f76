// "Copy from the table".
import json
import test_tabs { BrowserTab, css, open_tab }
import ../draft { Draft, fen_draft, lost }
import ../rules/game { Game }
import ../rules/invention { fen, long_winded }
import ../rules/link { fen_code }
import ../testing/drafts { is_held_up, made_link, mistakes, shown_in, total }
import ../testing/player { ask, break_seal, speech, start_number, tell_the_sheep, visit }
import ../testing/saves { link_to, open_game }
import ../testing/screens { all_of, is_in_sight, narrow_window }

with test_tabs

const copy_button = "Copy from the table"
const question = "Replace your draft?"

fn open_beside(played: Game, draft: Draft) -> BrowserTab {
  tab = open_game(played)
  tab.store(:local, "wolf.draft", json.encode(draft))
  tab.click(css(".tools button", text: "Be the wolf"))
  tab
}

// Copying mustn't touch the saved games.
fn copy_unasked(tab: BrowserTab) {
  saved = tab.stored(:local, "wolf")
  tab.click(copy_button)
  expect not tab.is_visible(question) and tab.stored(:local, "wolf") == saved
}

// Reads the workshop back, with a line for the months, each rule, the feast and the par.
fn draft_shown(tab: BrowserTab) -> List<Text> {
  var months = List<Text>()
  for number in 1..=tab.count(css(".workshop .month")) {
    months.push(values(tab, ["Name of month {number}", "Days in month {number}"], " "))
  }

  parts = ["how many days", "which month", "every", "except every", "unless every"]
  [
    months.join(", "),
    values(tab, parts.map(part => "Extra days: {part}"), "/"),
    values(tab, ["Extra month: name"] + parts.map(part => "Extra month: {part}"), "/"),
    values(tab, ["Feast: day", "Feast: month", "Feast: year"], "/"),
    tab.value("Par"),
  ]
}

fn values(tab: BrowserTab, labels: [Text], between: Str) -> Text {
  labels.map(label => shown_in(tab, label)).join(between)
}

test "a copy of the Cub's puzzle disturbs nothing, and is a draft like any other" {
  tab = open_tab("/")
  break_seal(tab)
  tell_the_sheep(tab, "122,883")
  before = tab.screen()
  tab.click("Be the wolf")
  copy_unasked(tab)
  expect draft_shown(tab) == [
    "Yip 35, Nibble 31, Pounce 33, Snooze 29",
    "1/Snooze/7//",
    "Moon/10/Yip///",
    "25/Snooze/959",
    "10",
  ]
  expect total(tab) == "The feast is in 122,883 days." and mistakes(tab).is_empty()
  expect tab.count(css("#link")) == 0
  tab.click("Close")
  expect tab.screen() == before and tab.count(css("[role=tab]:first-of-type .earned")) == 3

  tab.click("Be the wolf")
  tab.type("Days in month 1", "36")
  tab.reload()
  expect total(tab) == "The feast is in 123,842 days."
  tab.click("Close")
  tab.click("Be the wolf")
  friend = open_tab(made_link(tab), browser: "friend")
  ask(friend, "100")
  expect speech(friend).ends_with("the 1st of Snooze, Year 1")
}

test "Grandmother's puzzle can be copied after a loss, with all of its exceptions" {
  tab = open_tab("/")
  visit(tab, 4)
  break_seal(tab)
  tell_the_sheep(tab, "1")
  tab.click("Be the wolf")
  copy_unasked(tab)
  expect draft_shown(tab) == [
    "Bonnet 24, Basket 27, Thicket 36, Latch 42, Quilt 26, Whisker 18, Supper 19",
    "1/Bonnet/8/64/256",
    "Slumber/13/Latch/6/24/",
    "4/Whisker/750",
    "36",
  ]
  expect total(tab) == "The feast is in 145,272 days."
  friend = open_tab(made_link(tab), browser: "friend")
  ask(friend, "1,000,000")
  expect speech(friend).ends_with("the 32nd of Latch, Year 5,162")
}

test "a friend passes on the link that they were sent, and a second copy leaves it on the screen" {
  tab = open_tab("/#wolf={fen_code}")
  break_seal(tab)
  tell_the_sheep(tab, "46,319")
  tab.click(css(".onward button"))
  copy_unasked(tab)
  expect made_link(tab) == "/#wolf={fen_code}"
  copy_unasked(tab)
  expect tab.value("The link").ends_with("/#wolf={fen_code}")
}

fn open_long_draft_beside_the_countess() -> BrowserTab {
  var draft = Draft { ..Draft(), par: "100" }
  for _ in 3..12 { draft.add_month() }
  draft.text(:calendar(:period(:extra_days))) = "4"
  draft.place_rule(:extra_days, 11)
  open_beside(lost(Game(:countess, 1)), draft)
}

test "a draft is only replaced after a yes, and its mistakes go with it" {
  tab = open_long_draft_beside_the_countess()
  (before, saved) = (draft_shown(tab), tab.stored(:local, "wolf"))
  tab.click(copy_button)
  expect tab.is_visible(question)
  if each(true, false) { tab.click("Keep my draft") } else { tab.press("escape") }
  expect draft_shown(tab) == before
  expect mistakes(tab) == ["Par needs a whole number from 1 to 99."] and is_held_up(tab)

  tab.click(copy_button)
  tab.click("Replace it")
  expect draft_shown(tab) == [
    "Sorrel 28, Parsley 29, Mint 36, Saffron 41, Thyme 22, Gravy 32",
    "1/Sorrel///",
    "Pudding/10/Sorrel/5/35/",
    "11/Sorrel/870",
    "18",
  ]
  expect mistakes(tab).is_empty() and tab.count(css(".workshop [aria-invalid=true]")) == 0
  expect total(tab) == "The feast is in 164,872 days." and tab.stored(:local, "wolf") == saved
}

test "the button to copy is in sight as the workshop opens in a narrow window" {
  set_time_limit(120s)
  tab = open_long_draft_beside_the_countess()
  tab.click("Close")
  tab.resize(narrow_window.width, narrow_window.height)
  tab.click("Be the wolf")
  expect is_in_sight(tab, copy_button, all_of(narrow_window))
  box = tab.bounding_box(copy_button)
  expect box.x >= 0.0 and box.x + box.width <= 360.0
  for part in ["html", ".workshop", ".bench"] { expect not tab.overflows_horizontally(css(part)) }
}

test "a puzzle can't be copied until it's answered, even if it's practice" {
  tab = open_game(each(Game(:cub, 1), game.with_stranger(fen())))
  ask(tab, "40")
  expect_no_copy(tab)
  break_seal(tab)
  expect_no_copy(tab)
  tell_the_sheep(tab, "1")
  tab.visit("/?workshop")
  expect tab.is_enabled(copy_button) and not tab.has_text(css("#copy-hint"), "away")

  // The answered game is only waiting now.
  tab.click("Close")
  visit(tab, 2)
  expect_no_copy(tab)
  ask(tab, "40")
  start_number(tab, "1")
  expect tab.is_visible("Practice")
  expect_no_copy(tab)
}

fn expect_no_copy(tab: BrowserTab) {
  tab.click("Be the wolf")
  expect tab.is_disabled(copy_button) and tab.value("Name of month 1") == "Thaw"
  expect tab.texts(css("#copy-hint"))
    == ["Give your answer at the table first, since a copy would give the puzzle away."]
  tab.click("Close")
}

test "a link goes when a copy changes the draft, and stays if that's declined" {
  is_new = each(true, false)
  tab = open_beside(lost(Game(:cub, 1)), if is_new { Draft() } else { fen_draft() })
  _ = made_link(tab)
  tab.click(copy_button)
  if not is_new {
    tab.click("Keep my draft")
    expect tab.value("The link").ends_with(fen_code)
    tab.click(copy_button)
    tab.click("Replace it")
  }

  expect tab.count(css("#link")) == 0 and total(tab) == "The feast is in 122,883 days."
}

test "a copy doesn't throw away what another tab has typed while the question was up" {
  tab = open_beside(lost(Game(:cub, 1)), fen_draft())
  newer = json.encode(Draft { ..fen_draft(), par: "13" })
  tab.click(copy_button)
  tab.store(:local, "wolf.draft", newer, is_heard: each(true, false))
  tab.click("Replace it")
  expect tab.stored(:local, "wolf.draft") == newer and tab.value("Par") == "13"
}

test "a tab that's fallen behind asks about a draft that it hasn't seen" {
  tab = open_beside(lost(Game(:cub, 1)), Draft())
  if each(true, false) { copy_unasked(tab) }
  tab.store(:local, "wolf.draft", json.encode(fen_draft()), is_heard: false)
  tab.click(copy_button)
  expect tab.is_visible(question) and tab.value("Name of month 1") == "Mud"
  tab.click("Replace it")
  expect total(tab) == "The feast is in 122,883 days."
}

test "the largest puzzle is copied whole" {
  tab = open_beside(lost(game.with_stranger(long_winded())), Draft())
  copy_unasked(tab)
  expect draft_shown(tab)[1..]
    == ["2/Thundersleet/2/10/50", "MMMMMMMMMMMM/7/Snowdropping/3/12/", "5/MMMMMMMMMMMM/501", "99"]
  expect made_link(tab) == link_to(long_winded())
}

test "a draft that the browser has no room to save is still asked about, and kept" {
  tab = open_beside(lost(Game(:cub, 1)), Draft())
  tab.set_storage_full(true)
  tab.type("Par", "13")
  tab.click(copy_button)
  tab.click("Keep my draft")
  expect tab.value("Par") == "13"
  tab.click(copy_button)
  tab.click("Replace it")
  expect total(tab) == "The feast is in 122,883 days."
}
