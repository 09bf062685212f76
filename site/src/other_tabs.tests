// A game that's open in several tabs, one of which may have fallen behind.
import json
import test_tabs { BrowserTab, css, open_tab }
import ./rules/game { Game }
import ./rules/progress { Progress }
import ./rules/sheet { Rule }
import ./testing/player { ask, break_seal, speech, start_number, tell_the_sheep }
import ./testing/saves { open_game, open_save, save_of, saved_game, sleep_through }
import ./words

with test_tabs

test "two tabs play the same game" {
  (first, second) = (open_tab("/"), open_tab("/"))
  ask(first, "40")
  ask(second, "70")
  expect first.texts(css(".day")) == ["40", "70"]

  second.click("Break the seal")
  break_seal(first)
  tell_the_sheep(first, "5")
  second.click("Break it")
  expect second.is_visible("Run, sheep, run!") and first.is_visible("Run, sheep, run!")
}

test "a tab that's fallen behind doesn't spend another game's one answer" {
  var shown = Game(:cub, 1), newer = each(Game(:grizzle, 1), Game(:cub, 2))
  shown.break_seal()
  newer.break_seal()
  tab = sleep_through(shown, newer)
  tell_the_sheep(tab, "122,883")
  expect saved_game(tab) == newer
  expect speech(tab).ends_with(words.date(newer.names(), newer.puzzle().feast))
}

type Deed = ask | show | change_sheet | break_seal | start_afresh

test "a tab that's fallen behind catches up, and leaves the other game alone" {
  var newer = Game(:grizzle, 5)
  newer.make(:asked(70))
  tab = sleep_through(Game(:cub, 1), newer)
  match each(Deed.all) {
    :ask => ask(tab, "40")
    :show => tab.click("Show it to the wolf")
    :change_sheet => tab.type("Days in Yip", "7")
    :break_seal => break_seal(tab)
    :start_afresh => {
      tab.click("New calendar")
      tab.click("Start")
    }
  }

  expect saved_game(tab) == newer
  expect tab.texts(css(".score span")) == ["Calendar No. 5", "1 question · par 16"]
}

test "a yes to breaking one seal doesn't break another's" {
  tab = open_game(Game(:cub, 1))
  newer = each(Game(:grizzle, 1), Game(:cub, 2))
  tab.click("Break the seal")
  tab.store(:local, "wolf", save_of(newer))
  tab.click("Break it")
  expect saved_game(tab) == newer
}

test "a tab that's fallen behind doesn't wipe out a rule that another has filled in" {
  var newer = Game(:cub, 1)
  newer.change_sheet(:rule(:extra_days, Rule { days: 1, after: 3, period: 7 }))
  tab = sleep_through(Game(:cub, 1), newer)
  tab.type("Extra days: how many days", "2")
  expect tab.value("Extra days: every") == "7" and tab.value("Extra days: which month") == "3"
}

test "a tab that shows a lost game doesn't throw away a second try at its calendar" {
  var lost = Game(:cub, 1), second_try = Game(:cub, 1)
  lost.break_seal()
  lost.answer(5)
  second_try.make(:asked(40))
  tab = sleep_through(lost, second_try)
  tab.click("Play another calendar")
  expect saved_game(tab) == second_try
}

test "a yes to breaking a seal doesn't break that of a second try at the calendar" {
  var first_try = Game(:cub, 1)
  first_try.make(:asked(40))
  tab = open_game(first_try)
  tab.click("Break the seal")
  tab.store(:local, "wolf", save_of(Game(:cub, 1)))
  tab.click("Break it")
  expect saved_game(tab) == Game(:cub, 1)
}

test "a step that's meant for a first try isn't taken on a practice game that looks the same" {
  tab = open_game(Game(:cub, 2))
  practice = json.encode(after_steps(Progress(), [:start(2), :show, :start(2)]))
  is_heard = each(true, false)
  tab.click("Break the seal")
  tab.store(:local, "wolf", practice, is_heard: is_heard)
  tab.click("Break it")
  expect tab.stored(:local, "wolf") == practice and tab.is_visible("Practice")
}

test "a question that's dropped is left in its field, to be asked again" {
  var newer = Game(:cub, 1)
  newer.make(:asked(70))
  tab = sleep_through(Game(:cub, 1), newer)
  ask(tab, "40")
  expect tab.texts(css(".day")) == ["70"]
  tab.click("Ask")
  expect tab.texts(css(".day")) == ["40", "70"]
}

test "a game that can't be saved isn't mistaken for one that's fallen behind" {
  tab = open_game(Game(:cub, 1))
  tab.set_storage_full(true)
  for days in ["40", "70"] { ask(tab, days) }
  break_seal(tab)
  tell_the_sheep(tab, "122,883")
  expect tab.has_text(css(".verdict"), "2 questions, against a par of 10")
}

// With so few numbers to choose from, a new calendar is often a second try at the last one.
type Few = Int where 2 <= it <= 3

type Step = ask(Few) | show | set_month(Few) | set_period(Few) | break_seal | answer | start(Few)

fn after_steps(take played: Progress, steps: [Step]) -> Progress {
  for step in steps {
    rule = played.current.sheet.extra_days
    match step {
      :ask(days) => played.ask(days)
      :show => played.show_sheet()
      :set_month(days) => played.change_sheet(:month(0, days))
      :set_period(period) => played.change_sheet(:rule(:extra_days, Rule { ..rule, period }))
      :break_seal => played.break_seal()
      :answer => played.answer(5)
      :start(chosen) => played.start(chosen)
    }
  }

  played
}

// Returns false if the page doesn't offer that step.
fn take_step(tab: BrowserTab, step: Step) -> Bool {
  is_asking = tab.is_visible("Ask")
  is_over = tab.is_disabled("Days in Yip")
  match step {
    :ask(days) if is_asking => ask(tab, "{days}")
    :show if is_asking => tab.click("Show it to the wolf")
    :set_month(days) if not is_over => tab.type("Days in Yip", "{days}")
    :set_period(years) if not is_over => tab.type("Extra days: every", "{years}")
    :break_seal if is_asking => break_seal(tab)
    :answer if tab.is_visible("Tell the sheep") => tell_the_sheep(tab, "5")
    :start(chosen) => start_number(tab, "{chosen}")
    else => return false
  }

  true
}

test "a step is taken on the game as the player saw it, or not at all" (
  seen_steps: List<Step>,
  missed_steps: List<Step>,
  step: Step,
) {
  seen = after_steps(Progress(), [Step.start(2)] + seen_steps)
  newer = after_steps(seen, missed_steps)
  tab = open_save(json.encode(seen))
  tab.store(:local, "wolf", json.encode(newer), is_heard: false)
  if not take_step(tab, step) { return }

  is_same = newer.current == seen.current and newer.is_practice() == seen.is_practice()
  expected = if is_same { after_steps(newer, [step]) } else { newer }
  expect tab.stored(:local, "wolf") == json.encode(expected)
  expect tab.value("Days in Yip") == "{expected.current.sheet.months[0]}"
  expect tab.is_visible("{words.counted(expected.current.questions(), "question")} · par 10")
}
