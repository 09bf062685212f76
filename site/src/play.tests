import json
import test_tabs { BrowserTab, css, open_blank_tab, open_tab, wait }
import ./rules/calendar { Calendar, Date }
import ./rules/invention { fen, fen_calendar, fen_feast, fen_names, invented, tick_tock }
import ./rules/names { Names }
import ./rules/progress { having_met_all_but }
import ./rules/wolf { Regular, regulars }
import ./testing/player { speech, start_number, tell_the_sheep }
import ./testing/saves { link_to, open_game, open_save, save_of, saved_game, sleep_through }
import ./words

with test_tabs

// The first version of the page wrote this, partway through a game with the Cub.
const first_save = `{"current":{"wolf":"grizzle","number":1,"sheet":{"months":[30,30,30,30,30],`
  + `"extra_days":{"days":1,"after":0},"extra_month":{"days":10,"after":0}},"moves":[],`
  + `"stage":"asking"},"waiting":[{"wolf":"cub","number":1,"sheet":{"months":[30,30,30,30],`
  + `"extra_days":{"days":1,"after":0,"period":7},"extra_month":{"days":10,"after":0}},`
  + `"moves":[{"asked":40},{"showed":{"months":[30,30,30,30],"extra_days":{"cycle":{"period":7},`
  + `"after":0,"days":1}}}],"latest":{"showed":{"months":[30,30,30,30],"extra_days":`
  + `{"cycle":{"period":7},"after":0,"days":1}}},"stage":"invited"}],`
  + `"fewest_questions":[["cub",15]]}`

test "a game that the first version saved goes on, with the same answers and the same feast" {
  tab = open_save(first_save)
  expect tab.count(css("[role=tab] .earned")) == 2
  player.visit(tab, 1)
  expect tab.texts(css(".answers .theirs"))
    == ["30th of Yip, Year 1", "31st of Yip, Year 1", "6th of Nibble, Year 1"]
  expect tab.value("Extra days: every") == "7"
  tell_the_sheep(tab, "122,883")
  expect tab.has_text(css(".verdict"), "4 questions, against a par of 10")
  expect tab.count(css("[role=tab] .earned")) == 3
}

// This was written before the page remembered which calendars had been met.
const save_with_record = `{"current":{"wolf":"cub","number":1,"sheet":{"months":[30,30,30,30],`
  + `"extra_days":{"days":1,"after":0},"extra_month":{"days":10,"after":0}},`
  + `"moves":[{"asked":40}],"latest":{"asked":40},"stage":"asking"},"waiting":[],`
  + `"fewest_questions":[["cub",15]]}`

test "an older save keeps its bells, and its game goes on as a first try" {
  tab = open_save(save_with_record)
  expect tab.count(css("[role=tab] .earned")) == 2 and not tab.is_visible("Practice")
  player.break_seal(tab)
  tell_the_sheep(tab, "122,883")
  expect tab.count(css("[role=tab] .earned")) == 3
  start_number(tab, "1")
  expect tab.count(css("[role=tab] .earned")) == 3 and tab.is_visible("Practice")
}

test "an older save's games count as met if they were begun, whether or not they were waiting" {
  tab = open_save(first_save)
  start_number(tab, "1")
  expect not tab.is_visible("Practice")
  player.visit(tab, 1)
  expect not tab.is_visible("Practice")
  start_number(tab, "1")
  expect tab.is_visible("Practice")
}

// This was written before there was a Stranger. The Cub's No. 1 was won, and his No. 2 is waiting.
const save_with_met = `{"current":{"wolf":"grizzle","number":1,"sheet":{"months":[30,30,30,30,30],`
  + `"extra_days":{"days":1,"after":0},"extra_month":{"days":10,"after":0}},"moves":[],`
  + `"stage":"asking"},"waiting":[{"wolf":"cub","number":2,"sheet":{"months":[30,30,30,30],`
  + `"extra_days":{"days":1,"after":0},"extra_month":{"days":10,"after":0}},`
  + `"moves":[{"asked":40}],"latest":{"asked":40},"stage":"asking"}],`
  + `"fewest_questions":[["cub",1]],"put_away":[["cub",[1]]]}`

test "an older save keeps its games, bells and met calendars, even once a link is opened" {
  tab = open_save(save_with_met)
  expect tab.count(css("[role=tab]")) == 4 and tab.is_visible("0 questions · par 16")
  tab.visit(link_to(fen()))
  tab.reload()
  player.visit(tab, 1)
  expect tab.count(css("[role=tab] .earned")) == 3 and tab.is_visible("Calendar No. 2")
  expect tab.texts(css(".theirs")) == ["21st of Nibble, Year 1"]
  start_number(tab, "1")
  expect tab.is_visible("Calendar No. 1 Practice")
}

// This was written while two names could differ in their spaces alone. The Cub's No. 1 was won, Old
// Grizzle was asked about day 100, and then a link was opened and asked about day 34.
const save_with_twins = `{"current":{"wolf":"stranger","invention":{"names":{"months":["Red Moon",`
  + `"Red  Moon"],"extra":"Moon"},"par":10,"calendar":{"months":[30,30]},"feast":{"year":500,`
  + `"month":{"ordinary":0},"day":5}},"sheet":{"months":[30,30],"extra_days":{"days":1,"after":0},`
  + `"extra_month":{"days":10,"after":0}},"moves":[{"asked":34}],"latest":{"asked":34},`
  + `"stage":"asking"},"waiting":[{"wolf":"cub","number":1,"sheet":{"months":[30,30,30,30],`
  + `"extra_days":{"days":1,"after":0},"extra_month":{"days":10,"after":0}},"moves":[],`
  + `"stage":{"answered":122883}},{"wolf":"grizzle","number":1,"sheet":{"months":[30,30,30,30,30],`
  + `"extra_days":{"days":1,"after":0},"extra_month":{"days":10,"after":0}},`
  + `"moves":[{"asked":100}],"latest":{"asked":100},"stage":"asking"}],`
  + `"fewest_questions":[["cub",0]],"put_away":[],"known_inventions":{"known":[]},`
  + `"is_stranger_practice":false}`

test "a save with twin names keeps its bells, its other games and the calendars that were met" {
  tab = open_save(save_with_twins)
  expect not tab.is_visible(unread_notice)
  player.visit(tab, 2)
  expect tab.texts(css(".theirs")) == ["39th of Prowl, Year 1"]
  player.visit(tab, 1)
  start_number(tab, "1")
  expect tab.is_visible("Calendar No. 1 Practice") and tab.count(css("[role=tab] .earned")) == 3

  called = Names { months: ["Tick", "Tock"], extra: "Moon" }
  date = Date { year: 400, month: :ordinary(0), day: 1 }
  tab.visit(link_to(invented(called, 10, Calendar { months: [30, 30] }, date)))
  tab.click("Replace it")
  expect tab.is_visible("An invented calendar Practice")
}

test "a save with twin names is written back as it was, but for the repeated name" {
  expect json.encode(json.decode<Progress>(save_with_twins))
    == save_with_twins.replace("Red  Moon", "Month 2")
}

test "a saved game with twin names goes on, and its days have dates of their own" {
  tab = open_save(save_with_twins)
  player.ask(tab, "4")
  tab.reload()
  expect tab.texts(css(".theirs")) == ["5th of Red Moon, Year 1", "5th of Month 2, Year 1"]
  player.break_seal(tab)
  tell_the_sheep(tab, "29,944")
  expect tab.has_text(css(".verdict"), "2 questions, against a par of 10")
}

test "the page offers the one calendar that hasn't been met" {
  var played = having_met_all_but([4321])
  played.break_seal()
  played.answer(5)
  tab = open_save(json.encode(played))
  tab.click("New calendar")
  expect tab.value(css("dialog input")) == "4321" and not tab.has_text(css("dialog"), "practice")
  tab.click("Cancel")
  tab.click("Play another calendar")
  expect tab.is_visible("Calendar No. 4321")

  player.ask(tab, "40")
  tab.click("New calendar")
  expect tab.has_text(css("dialog"), "practice")
}

const unread_notice = "Your saved games and bells couldn't be read, so you're starting afresh."

test "a save that can't be read gives a fresh start, and says so" {
  damaged = save_with_record.replace("[30,30,", "[30,0,")
  tab = open_save(damaged)
  expect tab.is_visible("0 questions · par 10") and tab.count(css(".earned")) == 0
  expect tab.is_visible(unread_notice)
  tab.click("Dismiss")
  expect not tab.is_visible(unread_notice)

  player.ask(tab, "100")
  tab.reload()
  expect tab.texts(css(".day")) == ["100"] and not tab.is_visible(unread_notice)
  expect tab.stored(:local, "wolf.unread") == damaged
}

test "a first visit has no notice of a lost save" {
  tab = open_blank_tab()
  tab.visit("/")
  expect tab.is_visible("0 questions · par 10") and not tab.is_visible(unread_notice)
}

type Arrival = on_opening | from_another_tab | while_asleep

test "however a save is damaged, the player is told just when the bells are gone" (
  at: u16,
  slip: Few?,
  arrival: Arrival,
) {
  // The save is cut short there, or has one byte changed.
  place = Int(at) % first_save.size
  damaged = first_save[..place]
    + if slip is some(digit) { "{digit}{first_save[place + 1..]}" } else { "" }
  tab = open_save(if arrival == :on_opening { damaged } else { first_save })
  if arrival != :on_opening {
    tab.store(:local, "wolf", damaged, is_heard: arrival == :from_another_tab)
  }

  // The first step may only catch up, and the notice has to outlast a save.
  for days in ["4", "5"] { player.ask(tab, days) }
  wait(1h)
  is_unreadable = json.try_decode<Progress>(damaged) is none
  is_lost = is_unreadable and arrival == :on_opening
  expect tab.count(css(".toast"), showing: unread_notice) == if is_lost { 1 } else { 0 }
  if is_unreadable {
    expect tab.stored(:local, "wolf.unread") == damaged
    expect tab.count(css(".earned")) == if is_lost { 0 } else { 2 }
  }
}

// The fingerprints in puzzle.tests are taken from native code, and the page runs as JavaScript.
test "the page invents the same puzzles as the rules' tests do" {
  // The Countess's No. 3 and Grandmother's No. 11 have their feasts in the extra month.
  (opponent, chosen) = (each(regulars), each(3, 11, 9999))
  expected = puzzle.Puzzle(opponent, chosen)
  tab = open_game(Game(opponent, chosen))
  player.ask(tab, "{expected.days_left}")
  expect speech(tab).ends_with("be the {words.date(opponent.names(), expected.feast)}")
  player.break_seal(tab)
  expect speech(tab).ends_with("on the {words.date(opponent.names(), expected.feast)}")
  tell_the_sheep(tab, "{expected.days_left}")
  expect tab.has_text(css(".verdict"), "in {words.days(expected.days_left)}, just as you said.")
}

test "a tab that's fallen behind doesn't spend another game's one answer" {
  var shown = Game(:cub, 1), newer = each(Game(:grizzle, 1), Game(:cub, 2))
  shown.break_seal()
  newer.break_seal()
  tab = sleep_through(shown, newer)
  tell_the_sheep(tab, "122,883")
  expect saved_game(tab) == newer
  expect speech(tab).ends_with(words.date(newer.names(), newer.puzzle().feast))
}

type Deed = ask | show | change_sheet | break_seal | start_afresh

test "a tab that's fallen behind catches up, and leaves the other game alone" {
  var newer = Game(:grizzle, 5)
  newer.make(:asked(70))
  tab = sleep_through(Game(:cub, 1), newer)
  match each(Deed.all) {
    :ask => player.ask(tab, "40")
    :show => tab.click("Show it to the wolf")
    :change_sheet => tab.type("Days in Yip", "7")
    :break_seal => player.break_seal(tab)
    :start_afresh => {
      tab.click("New calendar")
      tab.click("Start")
    }
  }

  expect saved_game(tab) == newer
  expect tab.texts(css(".score span")) == ["Calendar No. 5", "1 question · par 16"]
}

test "a yes to breaking one seal doesn't break another's" {
  tab = open_game(Game(:cub, 1))
  newer = each(Game(:grizzle, 1), Game(:cub, 2))
  tab.click("Break the seal")
  tab.store(:local, "wolf", save_of(newer))
  tab.click("Break it")
  expect saved_game(tab) == newer
}

test "a tab that's fallen behind doesn't wipe out a rule that another has filled in" {
  var newer = Game(:cub, 1)
  newer.change_sheet(:rule(:extra_days, Rule { days: 1, after: 3, period: 7 }))
  tab = sleep_through(Game(:cub, 1), newer)
  tab.type("Extra days: how many days", "2")
  expect tab.value("Extra days: every") == "7" and tab.value("Extra days: which month") == "3"
}

test "a tab that shows a lost game doesn't throw away a second try at its calendar" {
  var lost = Game(:cub, 1), second_try = Game(:cub, 1)
  lost.break_seal()
  lost.answer(5)
  second_try.make(:asked(40))
  tab = sleep_through(lost, second_try)
  tab.click("Play another calendar")
  expect saved_game(tab) == second_try
}

test "a yes to breaking a seal doesn't break that of a second try at the calendar" {
  var first_try = Game(:cub, 1)
  first_try.make(:asked(40))
  tab = open_game(first_try)
  tab.click("Break the seal")
  tab.store(:local, "wolf", save_of(Game(:cub, 1)))
  tab.click("Break it")
  expect saved_game(tab) == Game(:cub, 1)
}

test "a step that's meant for a first try isn't taken on a practice game that looks the same" {
  tab = open_game(Game(:cub, 2))
  practice = json.encode(after_steps(Progress(), [:start(2), :show, :start(2)]))
  is_heard = each(true, false)
  tab.click("Break the seal")
  tab.store(:local, "wolf", practice, is_heard: is_heard)
  tab.click("Break it")
  expect tab.stored(:local, "wolf") == practice and tab.is_visible("Practice")
}

test "a question that's dropped is left in its field, to be asked again" {
  var newer = Game(:cub, 1)
  newer.make(:asked(70))
  tab = sleep_through(Game(:cub, 1), newer)
  player.ask(tab, "40")
  expect tab.texts(css(".day")) == ["70"]
  tab.click("Ask")
  expect tab.texts(css(".day")) == ["40", "70"]
}

test "a game that can't be saved isn't mistaken for one that's fallen behind" {
  tab = open_game(Game(:cub, 1))
  tab.set_storage_full(true)
  for days in ["40", "70"] { player.ask(tab, days) }
  player.break_seal(tab)
  tell_the_sheep(tab, "122,883")
  expect tab.has_text(css(".verdict"), "2 questions, against a par of 10")
}

// With so few numbers to choose from, a new calendar is often a second try at the last one.
type Few = Int where 2 <= it <= 3

type Step = ask(Few) | show | set_month(Few) | set_period(Few) | break_seal | answer | start(Few)

fn after_steps(take played: Progress, steps: [Step]) -> Progress {
  for step in steps {
    rule = played.current.sheet.extra_days
    match step {
      :ask(days) => played.ask(days)
      :show => played.show_sheet()
      :set_month(days) => played.change_sheet(:month(0, days))
      :set_period(period) => played.change_sheet(:rule(:extra_days, Rule { ..rule, period }))
      :break_seal => played.break_seal()
      :answer => played.answer(5)
      :start(chosen) => played.start(chosen)
    }
  }

  played
}

// Returns false if the page doesn't offer that step.
fn take_step(tab: BrowserTab, step: Step) -> Bool {
  is_asking = tab.is_visible("Ask")
  is_over = tab.is_disabled("Days in Yip")
  match step {
    :ask(days) if is_asking => player.ask(tab, "{days}")
    :show if is_asking => tab.click("Show it to the wolf")
    :set_month(days) if not is_over => tab.type("Days in Yip", "{days}")
    :set_period(years) if not is_over => tab.type("Extra days: every", "{years}")
    :break_seal if is_asking => player.break_seal(tab)
    :answer if tab.is_visible("Tell the sheep") => tell_the_sheep(tab, "5")
    :start(chosen) => start_number(tab, "{chosen}")
    else => return false
  }

  true
}

test "a step is taken on the game as the player saw it, or not at all" (
  seen_steps: List<Step>,
  missed_steps: List<Step>,
  step: Step,
) {
  seen = after_steps(Progress(), [Step.start(2)] + seen_steps)
  newer = after_steps(seen, missed_steps)
  tab = open_save(json.encode(seen))
  tab.store(:local, "wolf", json.encode(newer), is_heard: false)
  if not take_step(tab, step) { return }

  is_same = newer.current == seen.current and newer.is_practice() == seen.is_practice()
  expected = if is_same { after_steps(newer, [step]) } else { newer }
  expect tab.stored(:local, "wolf") == json.encode(expected)
  expect tab.value("Days in Yip") == "{expected.current.sheet.months[0]}"
  expect tab.is_visible("{words.counted(expected.current.questions(), "question")} · par 10")
}

// All that a player can read on the page or measure on its drawings, but for the calendar's number.
fn sights(tab: BrowserTab, chosen: PuzzleNumber?) -> List<Text> {
  var seen: List<Text> = [tab.title(), tab.screen().replace("Calendar No. {chosen else 0}", "")]
  seen.push("{tab.count(css("body *"))} elements")
  for (part, name) in [(".hand", "style"), (".rim.month-0", "d"), (".trail", "points")] {
    if tab.count(css(part)) > 0 { seen.push(tab.attribute(css(part), name) else "") }
  }

  seen
}

// Plays two calendars side by side, with questions and a showing that get the same answers from
// both. Until their seals are broken, any difference between the pages is a leak.
fn expect_no_leak(first: Game, second: Game, questions: [Str]) {
  (opponent, one, other) = (first.wolf, first.number, second.number)
  tabs = [open_game(first), open_game(second, browser: "other")]
  rule = if opponent.extra_days == :absent { "Extra month" } else { "Extra days" }
  for step in 0..6 + questions.size {
    for tab in tabs {
      match step {
        0 => if opponent != :cub { tab.click("Ask the old ewe") }
        1 => tab.type("Days in {first.names().months[0]}", "9")
        2 => tab.type("{rule}: every", "5")
        3 => tab.click("Show it to the wolf")
        4 => tab.type("Year to ask about", "500")
        _ if step - 5 < questions.size => player.ask(tab, questions[step - 5])
        else => tab.click("Break the seal")
      }
    }

    expect sights(tabs[0], one) == sights(tabs[1], other)
  }

  for tab in tabs { tab.click("Break it") }
  expect sights(tabs[0], one) != sights(tabs[1], other)
}

test "no question, even about the feast's own day, tells apart two feasts in one calendar" {
  set_time_limit(120s)
  (one, other) = (puzzle.Puzzle(:cub, 2412), puzzle.Puzzle(:cub, 3595))
  expect one.calendar == other.calendar and one.feast != other.feast
  expect_no_leak(Game(:cub, 2412), Game(:cub, 3595), [
    "40",
    "{one.days_left}",
    "{other.days_left}",
    "1,000,000",
  ])
}

// No wolf has a month of under 18 days, so all of a wolf's calendars agree on these.
test "the page tells no more of a calendar or its feast than the wolf has said" {
  set_time_limit(120s)
  opponent = each(regulars)
  expect_no_leak(Game(opponent, 1001), Game(opponent, 9999), ["3", "17"])
}

test "the page tells no more of the Stranger's calendar, or of which leaps he uses" {
  set_time_limit(120s)
  date = Date { year: 400, month: :ordinary(1), day: 1 }
  plain = invented(fen_names, 12, Calendar { months: [20, 5, 99] }, date)
  expect_no_leak(game.with_stranger(fen()), game.with_stranger(plain), ["3", "24"])
}

test "before any question, a link with no leaps shows what a link with both does" {
  set_time_limit(120s)
  both = invented(tick_tock().names, 12, Calendar { ..fen_calendar, months: [20, 61] }, fen_feast)
  (one, other) = (open_tab(link_to(tick_tock())), open_tab(link_to(both), browser: "other"))
  expect sights(one, none) == sights(other, none) and one.address() == other.address()
}

test "the Stranger's invitation tells the feast's date, and nothing of the calendar or the answer" {
  set_time_limit(120s)
  longer = invented(fen_names, 12, Calendar { ..fen_calendar, months: [40, 61, 9] }, fen_feast)
  tabs = [open_tab(link_to(fen())), open_tab(link_to(longer), browser: "other")]
  for tab in tabs {
    tab.type("Extra month: every", "3")
    player.break_seal(tab)
  }

  expect sights(tabs[0], none) == sights(tabs[1], none)
  for tab in tabs { tell_the_sheep(tab, "5") }
  expect sights(tabs[0], none) != sights(tabs[1], none)
}

// Finds two of a wolf's calendars whose feasts have the same date, but not the same count of days.
fn with_one_feast(opponent: Regular) -> (PuzzleNumber, PuzzleNumber) {
  var seen = Map<Date, (PuzzleNumber, Day)>()
  for later in 1..=9999 {
    found = puzzle.Puzzle(opponent, later)
    if seen.get(found.feast) is some((earlier, days)) and days != found.days_left {
      return (earlier, later)
    }

    seen[found.feast] = (later, found.days_left)
  }

  panic("there are too few dates for every feast to have its own")
}

test "the invitation tells the feast's date, and nothing of the calendar or the answer" {
  set_time_limit(120s)
  opponent = each(regulars)
  (one, other) = with_one_feast(opponent)
  tabs = [open_game(Game(opponent, one)), open_game(Game(opponent, other), browser: "other")]
  for tab in tabs { player.break_seal(tab) }
  expect sights(tabs[0], one) == sights(tabs[1], other)

  // Months this long have every date, so the player's own count is offered.
  for tab in tabs {
    for name in opponent.names().months { tab.type("Days in {name}", "50") }
  }

  expect sights(tabs[0], one) == sights(tabs[1], other)
  for tab in tabs { tell_the_sheep(tab, "5") }
  expect sights(tabs[0], one) != sights(tabs[1], other)
}
