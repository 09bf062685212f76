// Nothing on the page may tell more of a puzzle than the wolf has said.
import test_tabs { BrowserTab, css, open_tab }
import ./rules/calendar { Calendar, Date, Day }
import ./rules/game { Game }
import ./rules/invention { fen, fen_calendar, fen_feast, fen_names, invented, tick_tock }
import ./rules/puzzle { PuzzleNumber }
import ./rules/wolf { Regular, regulars }
import ./testing/player { ask, break_seal, tell_the_sheep }
import ./testing/saves { link_to, open_game }

with test_tabs

// All that a player can read on the page or measure on its drawings, but for the calendar's number.
fn sights(tab: BrowserTab, chosen: PuzzleNumber?) -> List<Text> {
  var seen: List<Text> = [tab.title(), tab.screen().replace("Calendar No. {chosen else 0}", "")]
  seen.push("{tab.count(css("body *"))} elements")
  for (part, name) in [(".hand", "style"), (".rim.month-0", "d"), (".trail", "points")] {
    if tab.count(css(part)) > 0 { seen.push(tab.attribute(css(part), name) else "") }
  }

  seen
}

// Plays two calendars side by side, with questions and a showing that get the same answers from
// both. Until their seals are broken, any difference between the pages is a leak.
fn expect_no_leak(first: Game, second: Game, questions: [Str]) {
  (opponent, one, other) = (first.wolf, first.number, second.number)
  tabs = [open_game(first), open_game(second, browser: "other")]
  rule = if opponent.extra_days == :absent { "Extra month" } else { "Extra days" }
  for step in 0..6 + questions.size {
    for tab in tabs {
      match step {
        0 => if opponent != :cub { tab.click("Ask the old ewe") }
        1 => tab.type("Days in {first.names().months[0]}", "9")
        2 => tab.type("{rule}: every", "5")
        3 => tab.click("Show it to the wolf")
        4 => tab.type("Year to ask about", "500")
        _ if step - 5 < questions.size => ask(tab, questions[step - 5])
        else => tab.click("Break the seal")
      }
    }

    expect sights(tabs[0], one) == sights(tabs[1], other)
  }

  for tab in tabs { tab.click("Break it") }
  expect sights(tabs[0], one) != sights(tabs[1], other)
}

test "no question, even about the feast's own day, tells apart two feasts in one calendar" {
  set_time_limit(120s)
  (one, other) = (puzzle.Puzzle(:cub, 2412), puzzle.Puzzle(:cub, 3595))
  expect one.calendar == other.calendar and one.feast != other.feast
  expect_no_leak(Game(:cub, 2412), Game(:cub, 3595), [
    "40",
    "{one.days_left}",
    "{other.days_left}",
    "1,000,000",
  ])
}

// No wolf has a month of under 18 days, so all of a wolf's calendars agree on these.
test "the page tells no more of a calendar or its feast than the wolf has said" {
  set_time_limit(120s)
  opponent = each(regulars)
  expect_no_leak(Game(opponent, 1001), Game(opponent, 9999), ["3", "17"])
}

test "the page tells no more of the Stranger's calendar, or of which leaps he uses" {
  set_time_limit(120s)
  date = Date { year: 400, month: :ordinary(1), day: 1 }
  plain = invented(fen_names, 12, Calendar { months: [20, 5, 99] }, date)
  expect_no_leak(game.with_stranger(fen()), game.with_stranger(plain), ["3", "24"])
}

test "before any question, a link with no leaps shows what a link with both does" {
  set_time_limit(120s)
  both = invented(tick_tock().names, 12, Calendar { ..fen_calendar, months: [20, 61] }, fen_feast)
  (one, other) = (open_tab(link_to(tick_tock())), open_tab(link_to(both), browser: "other"))
  expect sights(one, none) == sights(other, none) and one.address() == other.address()
}

test "the Stranger's invitation tells the feast's date, and nothing of the calendar or the answer" {
  set_time_limit(120s)
  longer = invented(fen_names, 12, Calendar { ..fen_calendar, months: [40, 61, 9] }, fen_feast)
  tabs = [open_tab(link_to(fen())), open_tab(link_to(longer), browser: "other")]
  for tab in tabs {
    tab.type("Extra month: every", "3")
    break_seal(tab)
  }

  expect sights(tabs[0], none) == sights(tabs[1], none)
  for tab in tabs { tell_the_sheep(tab, "5") }
  expect sights(tabs[0], none) != sights(tabs[1], none)
}

// Finds two of a wolf's calendars whose feasts have the same date, but not the same count of days.
fn with_one_feast(opponent: Regular) -> (PuzzleNumber, PuzzleNumber) {
  var seen = Map<Date, (PuzzleNumber, Day)>()
  for later in 1..=9999 {
    found = puzzle.Puzzle(opponent, later)
    if seen.get(found.feast) is some((earlier, days)) and days != found.days_left {
      return (earlier, later)
    }

    seen[found.feast] = (later, found.days_left)
  }

  panic("there are too few dates for every feast to have its own")
}

test "the invitation tells the feast's date, and nothing of the calendar or the answer" {
  set_time_limit(120s)
  opponent = each(regulars)
  (one, other) = with_one_feast(opponent)
  tabs = [open_game(Game(opponent, one)), open_game(Game(opponent, other), browser: "other")]
  for tab in tabs { break_seal(tab) }
  expect sights(tabs[0], one) == sights(tabs[1], other)

  // Months this long have every date, so the player's own count is offered.
  for tab in tabs {
    for name in opponent.names().months { tab.type("Days in {name}", "50") }
  }

  expect sights(tabs[0], one) == sights(tabs[1], other)
  for tab in tabs { tell_the_sheep(tab, "5") }
  expect sights(tabs[0], one) != sights(tabs[1], other)
}
