import json
import test_tabs { BrowserTab, css, open_blank_tab, open_tab }
import ../blueprint { Blueprint, fen_blueprint, lost }
import ../rules/game { Game }
import ../rules/invention { fen, long_winded }
import ../rules/link { fen_code }
import ../testing/forms { fen_months, field, fill, invent_months, most_of_the_fens_leaps }
import ../testing/player { ask, break_seal, speech, start_number, tell_the_sheep, visit }
import ../testing/saves { link_to, open_game }
import ../testing/screens { all_of, is_in_sight, narrow_window, open_on }

with test_tabs

fn open_draft(plan: Blueprint) -> BrowserTab {
  tab = open_blank_tab()
  tab.store(:local, "wolf.draft", json.encode(plan))
  tab.visit("/")
  tab.click("Be the wolf")
  tab
}

fn invent_the_fen(tab: BrowserTab) {
  tab.click("Be the wolf")
  invent_months(tab, fen_months)
  fill(tab, :workshop, most_of_the_fens_leaps)
  fill(tab, :workshop, [
    ("Extra days: unless every", "50"),
    ("Extra month: name", "Eel"),
    ("Feast: day", "5"),
    ("Feast: month", "Eel"),
    ("Feast: year", "501"),
    ("Par", "12"),
  ])
}

fn total(tab: BrowserTab) -> Text { tab.texts(css(".total")).join("") }

fn is_held_up(tab: BrowserTab) -> Bool {
  total(tab) == held_up and tab.is_disabled("Make the link")
}

const held_up = "There's no count and no link until you mend what's marked in red."

fn mistakes(tab: BrowserTab) -> List<Text> { tab.texts(css(".workshop .reading.danger")) }

// Gives what a marked field points to as its explanation.
fn explanation(tab: BrowserTab, label: Str) -> Text? {
  if tab.attribute(field(:workshop, label), "aria-invalid") != "true" { return none }
  tab.texts(css("#{try tab.attribute(field(:workshop, label), "aria-describedby")}")).join("")
}

test "the Fen's draft survives a reload, and its feast is counted and drawn" {
  tab = open_tab("/")
  invent_the_fen(tab)
  tab.reload()
  expect total(tab) == "The feast is in 46,319 days." and mistakes(tab).is_empty()
  expect tab.stored(:local, "wolf.draft") == json.encode(fen_blueprint())
  expect tab.texts(css(".workshop svg text"))
    == ["Mud", "Eel", "Reed", "Frost", "Year", "501", "97 days"]
  expect tab.count(css(".workshop .hand")) == 1 and tab.stored(:local, "wolf") is none
}

test "a feast that doesn't exist is marked and explained, and stays as it was typed" {
  tab = open_draft(fen_blueprint())
  (day, month, number, told) = each(
    ("5", "Eel", "504", "The 5th of Eel, Year 504 doesn't exist. There's no Eel that year."),
    ("8", "Eel", "501", "The 8th of Eel, Year 501 doesn't exist. Eel has 7 days that year."),
    ("63", "Reed", "510", "The 63rd of Reed, Year 510 doesn't exist. Reed has 61 days that year."),
  )
  fill(tab, :workshop, [("Feast: day", day), ("Feast: month", month), ("Feast: year", number)])
  tab.reload()
  expect mistakes(tab) == [told] and is_held_up(tab)
  for part in ["day", "month", "year"] { expect explanation(tab, "Feast: {part}") == told }
  expect tab.value("Feast: day") == day and tab.value("Feast: year") == number
  expect tab.texts(css(".workshop .number")) == [number] and tab.count(css(".workshop .hand")) == 0
}

test "an exception that doesn't fit holds the draft up, and so does a feast that needed it" {
  tab = open_draft(fen_blueprint())
  fill(tab, :workshop, [("Feast: day", "63"), ("Feast: month", "Reed"), ("Feast: year", "500")])
  expect total(tab) == "The feast is in 46,285 days."
  fill(tab, :workshop, [("Extra days: unless every", "55")])
  misfit = "55 doesn't fit, since it isn't a larger multiple of 10."
  expect mistakes(tab) == [misfit] and explanation(tab, "Extra days: unless every") == misfit
  expect is_held_up(tab)

  fill(tab, :workshop, [("Extra days: unless every", "")])
  expect mistakes(tab) == ["The 63rd of Reed, Year 500 doesn't exist. Reed has 61 days that year."]
  expect is_held_up(tab) and tab.value("Feast: day") == "63"
}

const repeated = "Another month has that name. Capitals make no difference. "
  + "Nor do extra spaces or invisible characters."

test "a bad field is marked and explained, even after a reload" {
  tab = open_draft(fen_blueprint())
  (label, text, told) = each<(Text, Text, Text)>(
    ("Name of month 3", " mud ", repeated),
    ("Extra month: name", "Reed", repeated),
    ("Extra month: name", "", "The name needs 1 to 12 characters."),
    ("Name of month 1", "Thirteen long", "The name needs 1 to 12 characters."),
    ("Days in month 2", "100", "The length needs a whole number from 1 to 99."),
    ("Extra month: every", "1", "“every” needs a whole number from 2 to 9,999."),
    ("Feast: day", "", "The day needs a whole number from 1 to 198."),
    ("Feast: year", "399", "The year needs a whole number from 400 to 999."),
    ("Par", "100", "Par needs a whole number from 1 to 99."),
  )
  fill(tab, :workshop, [(label, text)])
  tab.reload()
  expect explanation(tab, label) == told and tab.value(field(:workshop, label)) == text
  expect is_held_up(tab)
}

test "there are 2 to 12 months, and what was in one that's removed has to be placed again" {
  tab = open_draft(fen_blueprint())
  tab.type("Feast: month", "Reed")
  tab.click("Remove month 2")
  expect tab.value("Name of month 2") == "Frost" and tab.is_disabled("Remove month 1")
  for label in ["Extra days: which month", "Feast: month"] {
    expect explanation(tab, label) == month_is_gone and is_held_up(tab)
    fill(tab, :workshop, [(label, "Frost")])
  }

  // That's 500 years of 29 days, 210 pairs of extra days, 125 Eels, and then 20 + 7 + 4 days.
  expect total(tab) == "The feast is in 15,826 days."
  for _ in 0..10 { tab.click("Add a month") }
  expect tab.value("Name of month 12") == "Month 12" and tab.is_disabled("Add a month")
}

test "the workshop disturbs no game, and Close, Escape and Back all leave it" {
  tab = open_tab("/")
  ask(tab, "40")
  tab.type(css("#question"), "12")
  tab.type("Days in Yip", "x")
  (saved, before) = (tab.stored(:local, "wolf"), tab.screen())
  invent_the_fen(tab)
  match each(0..3) {
    0 => tab.click("Close")
    1 => tab.press("escape")
    else => tab.back()
  }

  expect tab.screen() == before and tab.stored(:local, "wolf") == saved and tab.address() == "/"
  expect tab.value(css("#question")) == "12" and tab.value("Days in Yip") == "x"
}

test "a tab that's fallen behind doesn't change a month that another has removed" {
  tab = open_draft(fen_blueprint())
  var newer = fen_blueprint()
  newer.remove_month(0)
  tab.store(:local, "wolf.draft", json.encode(newer), is_heard: false)
  if each(true, false) { tab.click("Remove month 1") } else { tab.type("Days in month 3", "7") }
  expect tab.stored(:local, "wolf.draft") == json.encode(newer)
  expect tab.value("Name of month 1") == "Reed"
}

test "a draft that can't be read gives a fresh one, and says so" {
  tab = open_draft(fen_blueprint())
  expect not tab.has_text(css(".workshop"), "couldn't be read")
  tab.store(:local, "wolf.draft", json.encode(fen_blueprint()).replace(`"after":1`, `"after":3`))
  tab.reload()
  expect tab.has_text(css(".workshop"), "couldn't be read")
    and tab.value("Name of month 1") == "Thaw"
}

// Gives the link without its site, as a test's tab is opened.
fn made_link(tab: BrowserTab) -> Text {
  tab.click("Make the link")
  address = tab.value("The link")
  expect tab.copied() == address and tab.is_visible("Copied. Send it to a friend.")
  expect address.starts_with("http")
  "/#{address.cut_text("/#").1 else panic("a link leads to the top of the site")}"
}

test "the Fen's link is a first try for a friend, and practice for its inventor" {
  tab = open_tab("/")
  invent_the_fen(tab)
  address = made_link(tab)
  expect address == "/#wolf={fen_code}" and tab.count(css("[role=tab]")) == 4
  friend = open_tab(address, browser: "friend")
  expect friend.is_visible("An invented calendar") and not friend.is_visible("Practice")

  tab.visit(address)
  expect tab.is_visible("Practice") and not tab.is_visible("Make the link")
  break_seal(tab)
  tell_the_sheep(tab, "46,319")
  expect tab.is_visible("The sheep are elsewhere!") and tab.count(css(".verdict .bells")) == 0
}

test "a draft alone doesn't meet its calendar, and a link doesn't spoil a game under way" {
  tab = open_draft(fen_blueprint())
  tab.visit("/#wolf={fen_code}")
  ask(tab, "100")
  tab.click("Be the wolf")
  tab.visit(made_link(tab))
  break_seal(tab)
  tell_the_sheep(tab, "46,319")
  expect tab.count(css(".verdict .earned")) == 3
}

test "any change to the draft takes the link off the screen, even if it's undone" {
  tab = open_draft(fen_blueprint())
  _ = made_link(tab)
  match each(0..7) {
    0 => fill(tab, :workshop, [("Par", "13"), ("Par", "12")])
    1 => tab.type("Name of month 1", "Mud ")
    2 => tab.type("Feast: month", "Mud")
    3 => fill(tab, :workshop, [("Extra month: which month", "Reed")])
    4 => tab.click("Add a month")
    5 => tab.click("Remove month 3")
    else => open_tab("/?workshop").type("Par", "13")
  }

  expect tab.count(css("#link")) == 0 and tab.is_enabled("Make the link")
}

test "our own calendar can be invented and played in a narrow window" {
  set_time_limit(120s)
  tab = open_on(narrow_window, "/")
  tab.click("Be the wolf")
  for _ in 3..12 { tab.click("Add a month") }
  invent_months(tab, [
    ("January", 31), ("February", 28), ("March", 31), ("April", 30), ("May", 31), ("June", 30),
    ("July", 31), ("August", 31), ("September", 30), ("October", 31), ("November", 30),
    ("December", 31),
  ])
  fill(tab, :workshop, [
    ("Extra days: which month", "February"),
    ("Extra days: every", "4"),
    ("Extra days: except every", "100"),
    ("Extra days: unless every", "400"),
    ("Feast: day", "29"),
    ("Feast: month", "February"),
    ("Feast: year", "900"),
  ])
  expect is_held_up(tab) and mistakes(tab)[0].starts_with("The 29th of February, Year 900 doesn't")
  tab.type("Feast: year", "800")
  expect total(tab) == "The feast is in 291,887 days."
  address = made_link(tab)
  (link_box, window_box) = (tab.bounding_box(css("#link")), tab.bounding_box(css(".workshop")))
  expect link_box.y + link_box.height <= 641.0 and window_box.x + window_box.width <= 360.0
  for part in ["html", ".workshop", ".bench"] { expect not tab.overflows_horizontally(css(part)) }

  friend = open_on(narrow_window, address, browser: "friend")
  ask(friend, "1,000,000")
  expect speech(friend).ends_with("the 29th of November, Year 2,738")
  expect not friend.overflows_horizontally(css("html"))
}

test "two months of one day make a puzzle" {
  tab = open_draft(Blueprint())
  tab.click("Remove month 3")
  invent_months(tab, [("Tick", 1), ("Tock", 1)])
  fill(tab, :workshop, [("Feast: month", "Tock"), ("Feast: year", "400")])
  expect total(tab) == "The feast is in 799 days."
  friend = open_tab(made_link(tab), browser: "friend")
  break_seal(friend)
  tell_the_sheep(friend, "799")
  expect friend.is_visible("The sheep are elsewhere!")
  expect friend.texts(css(".reveal li")) == ["Tick 1, Tock 1.", "There are no leaps."]
}

// Two months of 30 days, with the feast on the 5th of the second, in Year 500.
fn open_two_months(first: Str, second: Str) -> BrowserTab {
  tab = open_draft(Blueprint { ..Blueprint(), feast_day: "5", feast_month: Month.ordinary(1) })
  tab.click("Remove month 3")
  invent_months(tab, [(first, 30), (second, 30)])
  tab
}

test "a name that differs only in its spaces is repeated, and stays as it was typed" {
  twin = each("Red  Moon", "Red\u{a0}Moon")
  tab = open_two_months("Red Moon", twin)
  tab.reload()
  expect explanation(tab, "Name of month 2") == repeated and is_held_up(tab)
  expect tab.value("Name of month 2") == twin

  tab.type("Name of month 2", "RedMoon")
  expect mistakes(tab).is_empty() and total(tab) == "The feast is in 29,974 days."
  friend = open_tab(made_link(tab), browser: "friend")
  ask(friend, "34")
  expect speech(friend).ends_with("the 5th of RedMoon, Year 1")
}

test "invisible characters don't make a name, or make it another" {
  tab = open_two_months("Mud", "Reed")
  label = each("Name of month 2", "Extra month: name")
  for (name, told) in [
    ("Mud\u{200b}", repeated),
    ("M\u{ad}UD", repeated),
    ("Mud \u{200b}", repeated),
    ("\u{200b}", "The name needs 1 to 12 characters."),
    ("\u{3164}", "The name needs 1 to 12 characters."),
  ] {
    fill(tab, :workshop, [(label, name)])
    expect explanation(tab, label) == told and is_held_up(tab)
    expect tab.value(field(:workshop, label)) == name
  }
}

test "a month whose name shows as nothing is still called something in a list" {
  tab = open_two_months("Mud", "\u{200b}")
  fill(tab, :workshop, [("Extra month: name", "\u{3164}")])
  expect tab.texts(css(".feast option")) == ["Mud", "Month 2", "Extra month"]
}

test "an accent makes another name, and an emoji reaches a friend with its joiner" {
  name = each("Müd", "\u{1f469}\u{200d}\u{1f33e}")
  friend = open_tab(made_link(open_two_months("Mud", name)), browser: "friend")
  ask(friend, "34")
  expect speech(friend).ends_with("the 5th of {name}, Year 1")
}

test "no run of clicks and typing makes the workshop or the Stranger's table panic" {
  set_time_limit(120s)
  open_tab(each("/?workshop", "/#wolf={fen_code}")).run_random_steps(60)
}

const copy_button = "Copy from the table"
const question = "Replace your draft?"

fn open_beside(played: Game, plan: Blueprint) -> BrowserTab {
  tab = open_game(played)
  tab.store(:local, "wolf.draft", json.encode(plan))
  tab.click(css(".tools button", text: "Be the wolf"))
  tab
}

// Copying mustn't touch the saved games.
fn copy_unasked(tab: BrowserTab) {
  saved = tab.stored(:local, "wolf")
  tab.click(copy_button)
  expect not tab.is_visible(question) and tab.stored(:local, "wolf") == saved
}

// Reads the workshop back, with a line for the months, each rule, the feast and the par.
fn draft_shown(tab: BrowserTab) -> List<Text> {
  var months = List<Text>()
  for number in 1..=tab.count(css(".workshop .month")) {
    months.push(values(tab, ["Name of month {number}", "Days in month {number}"], " "))
  }

  parts = ["how many days", "which month", "every", "except every", "unless every"]
  [
    months.join(", "),
    values(tab, parts.map(part => "Extra days: {part}"), "/"),
    values(tab, ["Extra month: name"] + parts.map(part => "Extra month: {part}"), "/"),
    values(tab, ["Feast: day", "Feast: month", "Feast: year"], "/"),
    tab.value("Par"),
  ]
}

fn values(tab: BrowserTab, labels: [Text], between: Str) -> Text {
  labels.map(label => reading(tab, label)).join(between)
}

// A list of months reads as the one that's chosen.
fn reading(tab: BrowserTab, label: Str) -> Text {
  value = tab.value(field(:workshop, label))
  if not label.ends_with(" month") { return value }
  tab.texts(css(".workshop [aria-label='{label}'] option[value='{value}']")).join("")
}

test "a copy of the Cub's puzzle disturbs nothing, and is a draft like any other" {
  tab = open_tab("/")
  break_seal(tab)
  tell_the_sheep(tab, "122,883")
  before = tab.screen()
  tab.click("Be the wolf")
  copy_unasked(tab)
  expect draft_shown(tab) == [
    "Yip 35, Nibble 31, Pounce 33, Snooze 29",
    "1/Snooze/7//",
    "Moon/10/Yip///",
    "25/Snooze/959",
    "10",
  ]
  expect total(tab) == "The feast is in 122,883 days." and mistakes(tab).is_empty()
  expect tab.count(css("#link")) == 0
  tab.click("Close")
  expect tab.screen() == before and tab.count(css("[role=tab]:first-of-type .earned")) == 3

  tab.click("Be the wolf")
  tab.type("Days in month 1", "36")
  tab.reload()
  expect total(tab) == "The feast is in 123,842 days."
  tab.click("Close")
  tab.click("Be the wolf")
  friend = open_tab(made_link(tab), browser: "friend")
  ask(friend, "100")
  expect speech(friend).ends_with("the 1st of Snooze, Year 1")
}

test "Grandmother's puzzle can be copied after a loss, with all of its exceptions" {
  tab = open_tab("/")
  visit(tab, 4)
  break_seal(tab)
  tell_the_sheep(tab, "1")
  tab.click("Be the wolf")
  copy_unasked(tab)
  expect draft_shown(tab) == [
    "Bonnet 24, Basket 27, Thicket 36, Latch 42, Quilt 26, Whisker 18, Supper 19",
    "1/Bonnet/8/64/256",
    "Slumber/13/Latch/6/24/",
    "4/Whisker/750",
    "36",
  ]
  expect total(tab) == "The feast is in 145,272 days."
  friend = open_tab(made_link(tab), browser: "friend")
  ask(friend, "1,000,000")
  expect speech(friend).ends_with("the 32nd of Latch, Year 5,162")
}

test "a friend passes on the link that they were sent, and a second copy leaves it on the screen" {
  tab = open_tab("/#wolf={fen_code}")
  break_seal(tab)
  tell_the_sheep(tab, "46,319")
  tab.click(css(".onward button"))
  copy_unasked(tab)
  expect made_link(tab) == "/#wolf={fen_code}"
  copy_unasked(tab)
  expect tab.value("The link").ends_with("/#wolf={fen_code}")
}

fn open_long_draft_beside_the_countess() -> BrowserTab {
  var plan = Blueprint { ..Blueprint(), par: "100" }
  for _ in 3..12 { plan.add_month() }
  plan.text(:number(:period(:extra_days))) = "4"
  plan.place_rule(:extra_days, 11)
  open_beside(lost(Game(:countess, 1)), plan)
}

test "a draft is only replaced after a yes, and its mistakes go with it" {
  tab = open_long_draft_beside_the_countess()
  (before, saved) = (draft_shown(tab), tab.stored(:local, "wolf"))
  tab.click(copy_button)
  expect tab.is_visible(question)
  if each(true, false) { tab.click("Keep my draft") } else { tab.press("escape") }
  expect draft_shown(tab) == before
  expect mistakes(tab) == ["Par needs a whole number from 1 to 99."] and is_held_up(tab)

  tab.click(copy_button)
  tab.click("Replace it")
  expect draft_shown(tab) == [
    "Sorrel 28, Parsley 29, Mint 36, Saffron 41, Thyme 22, Gravy 32",
    "1/Sorrel///",
    "Pudding/10/Sorrel/5/35/",
    "11/Sorrel/870",
    "18",
  ]
  expect mistakes(tab).is_empty() and tab.count(css(".workshop [aria-invalid=true]")) == 0
  expect total(tab) == "The feast is in 164,872 days." and tab.stored(:local, "wolf") == saved
}

test "the button to copy is in sight as the workshop opens in a narrow window" {
  set_time_limit(120s)
  tab = open_long_draft_beside_the_countess()
  tab.click("Close")
  tab.resize(narrow_window.width, narrow_window.height)
  tab.click("Be the wolf")
  expect is_in_sight(tab, copy_button, all_of(narrow_window))
  box = tab.bounding_box(copy_button)
  expect box.x >= 0.0 and box.x + box.width <= 360.0
  for part in ["html", ".workshop", ".bench"] { expect not tab.overflows_horizontally(css(part)) }
}

test "a puzzle can't be copied until it's answered, even if it's practice" {
  tab = open_game(each(Game(:cub, 1), game.with_stranger(fen())))
  ask(tab, "40")
  expect_no_copy(tab)
  break_seal(tab)
  expect_no_copy(tab)
  tell_the_sheep(tab, "1")
  tab.visit("/?workshop")
  expect tab.is_enabled(copy_button) and not tab.has_text(css("#copy-hint"), "away")

  // The answered game is only waiting now.
  tab.click("Close")
  visit(tab, 2)
  expect_no_copy(tab)
  ask(tab, "40")
  start_number(tab, "1")
  expect tab.is_visible("Practice")
  expect_no_copy(tab)
}

fn expect_no_copy(tab: BrowserTab) {
  tab.click("Be the wolf")
  expect tab.is_disabled(copy_button) and tab.value("Name of month 1") == "Thaw"
  expect tab.texts(css("#copy-hint"))
    == ["Give your answer at the table first, since a copy would give the puzzle away."]
  tab.click("Close")
}

test "a link goes when a copy changes the draft, and stays if that's declined" {
  is_new = each(true, false)
  tab = open_beside(lost(Game(:cub, 1)), if is_new { Blueprint() } else { fen_blueprint() })
  _ = made_link(tab)
  tab.click(copy_button)
  if not is_new {
    tab.click("Keep my draft")
    expect tab.value("The link").ends_with(fen_code)
    tab.click(copy_button)
    tab.click("Replace it")
  }

  expect tab.count(css("#link")) == 0 and total(tab) == "The feast is in 122,883 days."
}

test "a copy doesn't throw away what another tab has typed while the question was up" {
  tab = open_beside(lost(Game(:cub, 1)), fen_blueprint())
  newer = json.encode(Blueprint { ..fen_blueprint(), par: "13" })
  tab.click(copy_button)
  tab.store(:local, "wolf.draft", newer, is_heard: each(true, false))
  tab.click("Replace it")
  expect tab.stored(:local, "wolf.draft") == newer and tab.value("Par") == "13"
}

test "a tab that's fallen behind asks about a draft that it hasn't seen" {
  tab = open_beside(lost(Game(:cub, 1)), Blueprint())
  if each(true, false) { copy_unasked(tab) }
  tab.store(:local, "wolf.draft", json.encode(fen_blueprint()), is_heard: false)
  tab.click(copy_button)
  expect tab.is_visible(question) and tab.value("Name of month 1") == "Mud"
  tab.click("Replace it")
  expect total(tab) == "The feast is in 122,883 days."
}

test "the largest puzzle is copied whole" {
  tab = open_beside(lost(game.with_stranger(long_winded())), Blueprint())
  copy_unasked(tab)
  expect draft_shown(tab)[1..]
    == ["2/Thundersleet/2/10/50", "MMMMMMMMMMMM/7/Snowdropping/3/12/", "5/MMMMMMMMMMMM/501", "99"]
  expect made_link(tab) == link_to(long_winded())
}

test "a draft that the browser has no room to save is still asked about, and kept" {
  tab = open_beside(lost(Game(:cub, 1)), Blueprint())
  tab.set_storage_full(true)
  tab.type("Par", "13")
  tab.click(copy_button)
  tab.click("Keep my draft")
  expect tab.value("Par") == "13"
  tab.click(copy_button)
  tab.click("Replace it")
  expect total(tab) == "The feast is in 122,883 days."
}
