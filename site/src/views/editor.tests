import test_tabs { css, open_tab }
import ../rules/calendar { Calendar }
import ../rules/game { Game }
import ../rules/sheet { Rule, RuleKind }
import ../testing/forms { fill, fill_months }
import ../testing/player { ask, break_seal, speech, start_number, tell_the_sheep, visit }
import ../testing/saves { open_game, saved_game }

with test_tabs

test "the sheet says what its rule means, and is kept through a reload" {
  tab = open_tab("/")
  expect tab.texts(css(".reading")) == ["Not in use until you say how often."]
  tab.type("Days in Nibble", "31")
  tab.type("Extra days: every", "7")
  tab.type("Extra days: which month", "Snooze")
  expect tab.texts(css(".reading")) == ["In years 7, 14…"]

  tab.reload()
  expect ["Days in Yip", "Days in Nibble", "Extra days: every", "Extra days: which month"].map(
    field => tab.value(field)
  ) == ["30", "31", "7", "3"]

  tab.type("Extra days: every", "")
  expect tab.texts(css(".reading")) == ["Not in use until you say how often."]
}

test "each wolf has its own par, and just the lines that its rules need" {
  (place, par, lines) = each(
    (1, 10, "every"),
    (2, 16, "every, except every"),
    (3, 18, "every, except every"),
    (4, 36, "every, except every, unless every, every, except every"),
  )
  tab = open_tab("/")
  visit(tab, place)
  expect tab.is_visible("0 questions · par {par}")
  expect tab.texts(css(".periods label > span:first-child")).join(", ") == lines
}

test "each rule shows its own length, and says where it goes" {
  tab = open_tab("/")
  visit(tab, 4)
  expect tab.value("Extra days: how many days") == "1"
  expect tab.value("Extra month: how many days") == "10"
  expect tab.texts(css("p.clause > span")) == ["day at the end of", "days long, after"]

  tab.type("Extra month: except every", "12")
  expect tab.texts(css(".extra_month .reading"))
    == ["12 is left out until the line above it is filled in."]
}

test "Grandmother's calendar can be built, with both rules and every exception" {
  tab = open_tab("/")
  visit(tab, 4)
  fill_months(tab, [
    ("Bonnet", 24), ("Basket", 27), ("Thicket", 36), ("Latch", 42), ("Quilt", 26), ("Whisker", 18),
    ("Supper", 19),
  ])
  fill(tab, :sheet, [
    ("Extra month: how many days", "13"),
    ("Extra month: which month", "Latch"),
    ("Extra month: every", "6"),
    ("Extra month: except every", "24"),
    ("Extra days: every", "8"),
    ("Extra days: except every", "60"),
  ])
  expect tab.is_visible("60 is left out, since it isn't a larger multiple of 8.")
  expect tab.is_disabled("Show it to the wolf")

  tab.type("Extra days: except every", "64")
  tab.click("Show it to the wolf")
  expect speech(tab).ends_with("25th of Bonnet, Year 256")
  tab.type("Extra days: unless every", "256")
  expect tab.is_visible("In years 8, 16… but not 64, 128… yet still 256, 512…")

  // The feast follows 749 years of 192 days, 84 extra days, 93 extra months, and 171 days more.
  break_seal(tab)
  tab.click("Use that")
  expect tab.value(css("#answer")) == "145,272"
  tab.click("Tell the sheep")
  expect tab.is_visible("The sheep are elsewhere!")
  expect tab.texts(css(".reveal li"))[1..] == [
    "Bonnet gains 1 day every 8 years, except every 64, unless it's every 256.",
    "Slumber, of 13 days, follows Latch every 6 years, except every 24.",
  ]
}

test "the whole sheet can be changed until the answer is given, and none of it after" {
  tab = open_tab("/")
  field = each("Days in Yip", "Extra days: every")
  break_seal(tab)
  expect tab.is_enabled(field)
  tell_the_sheep(tab, "5")
  expect tab.is_disabled(field)
}

test "a typo stays in its field, and can't be shown to the wolf" {
  tab = open_tab("/")
  typed = each("100", "", "0", "3.5")
  tab.type("Days in Yip", typed)
  tab.focus("Days in Nibble")
  expect tab.value("Days in Yip") == typed
  expect tab.attribute("Days in Yip", "aria-invalid") == "true"
  expect tab.texts(css(".months .reading")) == ["Yip needs a whole number from 1 to 99."]
  expect tab.texts(css(".offer small")) == ["Mend what's marked in red first."]
  expect tab.is_disabled("Show it to the wolf") and tab.is_visible("0 questions · par 10")

  tab.type("Days in Yip", "35")
  tab.click("Show it to the wolf")
  expect tab.is_visible("3 questions · par 10")
  expect tab.texts(css(".parting strong")) == ["65 days"]
  expect tab.texts(css(".parting .theirs span")) == ["31st of Nibble, Year 1"]
}

// The sheet follows each key, so "100" has been 10 on the way.
test "after a reload, a length that no month can have gives way to the last one that it could" {
  tab = open_tab("/")
  (typed, kept) = each(("0", "30"), ("", "30"), ("100", "10"))
  tab.type("Days in Yip", typed)
  tab.focus("Days in Nibble")
  expect tab.value("Days in Yip") == typed
  tab.reload()
  expect tab.value("Days in Yip") == kept and tab.is_enabled("Show it to the wolf")
}

test "a typo holds up no other step, and goes once the answer is given" {
  tab = open_tab("/")
  tab.type("Days in Yip", "100")
  ask(tab, "40")
  break_seal(tab)
  expect tab.texts(css(".day")) == ["40"] and tab.value("Days in Yip") == "100"
  tell_the_sheep(tab, "122,883")
  expect tab.is_visible("The sheep are elsewhere!")
  expect tab.value("Days in Yip") == "10" and tab.count(css("[aria-invalid=true]")) == 0
}

test "a typo doesn't follow the player to another game" {
  tab = open_tab("/")
  visit(tab, 4)
  tab.type("Days in Supper", "100")
  match each(0..3) {
    0 => visit(tab, 1)
    1 => start_number(tab, "1")
    else => start_number(tab, "2")
  }

  expect tab.count(css("[aria-invalid=true]")) == 0 and tab.is_enabled("Show it to the wolf")
}

test "a field follows another tab's change, unless it's marked" {
  (first, second) = (open_tab("/"), open_tab("/"))
  first.type("Days in Yip", "35")
  first.type("Days in Nibble", "x")
  for name in ["Yip", "Nibble"] { second.type("Days in {name}", "20") }
  expect first.value("Days in Yip") == "20" and first.value("Days in Nibble") == "x"
  expect first.is_disabled("Show it to the wolf") and second.is_enabled("Show it to the wolf")
}

test "a number keeps its spelling while it's in use" {
  tab = open_tab("/")
  (typed, reading) = each(("05", "In years 5, 10…"), ("1,000", "In years 1000, 2000…"))
  tab.type("Extra days: every", typed)
  expect tab.value("Extra days: every") == typed and tab.texts(css(".reading")) == [reading]
}

test "the arrow keys step a number, as far as its limits" {
  (field, typed, key, stepped) = each(
    ("Days in Yip", "30", "up", "31"),
    ("Days in Yip", "30", "down", "29"),
    ("Days in Yip", "99", "up", "99"),
    ("Extra days: every", "2", "down", "2"),
    ("Extra days: every", "", "up", "2"),
  )
  tab = open_tab("/")
  tab.type(field, typed)
  tab.press(key)
  tab.reload()
  expect tab.value(field) == stepped
}

// Grandmother's sheet has every kind of field.
table Blank | label: Str                   | least: Int | most: Int {
  bonnet    | "Days in Bonnet"             | 1          | 99
  supper    | "Days in Supper"             | 1          | 99
  days      | "Extra days: how many days"  | 1          | 99
  period    | "Extra days: every"          | 2          | 9999
  skip      | "Extra days: except every"   | 2          | 9999
  keep      | "Extra days: unless every"   | 2          | 9999
  month     | "Extra month: how many days" | 1          | 99
  often     | "Extra month: every"         | 2          | 9999
  but       | "Extra month: except every"  | 2          | 9999
}

type Input =
  | blank
  | small(u8)
  | near_limit(is_over: Bool)
  | near_least(is_under: Bool)
  | mangled(u8)

type Inputs = List<(Blank, Input)> where it.size <= 4

fn spell(blank: Blank, input: Input) -> Text {
  match input {
    :blank => ""
    :small(number) => "{number}"
    :near_limit(is_over) => "{blank.most + if is_over { 1 } else { 0 }}"
    :near_least(is_under) => "{blank.least - if is_under { 1 } else { 0 }}"
    :mangled(kind) => ["3.5", "-4", "4-", "4e", "1e1", "4x", "3,5"][kind % 7]
  }
}

fn is_mistaken(blank: Blank, text: Str) -> Bool {
  if text == "" { return blank.least == 1 }
  not (text.parse_digits(10) is some(number) and blank.least <= number <= blank.most)
}

fn number_in(shown: Calendar, blank: Blank) -> Int? {
  match blank {
    :bonnet => shown.months[0]
    :supper => shown.months[6]
    :days => shown.extra_days?.days
    :period => shown.extra_days?.cycle.period
    :skip => shown.extra_days?.cycle.skip
    :keep => shown.extra_days?.cycle.keep
    :month => shown.extra_month?.days
    :often => shown.extra_month?.cycle.period
    :but => shown.extra_month?.cycle.skip
  }
}

test "the wolf is shown just what was typed in the fields, or nothing" (inputs: Inputs) {
  var played = Game(:grandmother, 1)
  for kind in RuleKind.all {
    played.change_sheet(:rule(kind, Rule { days: 1, period: 3 }))
  }

  tab = open_game(played)
  var typed = Map<Blank, Text>()
  for (blank, input) in inputs {
    typed[blank] = spell(blank, input)
    tab.type(blank.label, spell(blank, input))
  }

  tab.focus(css("#question"))
  for blank, text in typed {
    expect tab.value(blank.label) == text
    if is_mistaken(blank, text) {
      limits = tab.attribute(blank.label, "aria-describedby") else panic("a mark is explained")
      expect tab.has_text(css("#{limits}"), "from {blank.least} to {blank.most.with_commas()}.")
    }
  }

  mistakes = typed.count((blank, text) => is_mistaken(blank, text))
  expect tab.count(css("[aria-invalid=true]")) == mistakes
  can_show = mistakes == 0 and not tab.screen().contains("is left out")
  expect tab.is_enabled("Show it to the wolf") == can_show
  if not can_show { return }

  tab.click("Show it to the wolf")
  some(:showed(shown)) = saved_game(tab)?.latest else panic("the showing was saved")
  for blank in Blank.all {
    // A rule that has no period isn't in use, whatever its length.
    is_unused =
      (blank == :days and typed.get(:period) == "") or (blank == :month and typed.get(:often) == "")
    expect number_in(shown, blank) == if is_unused { none } else { tab.value(blank.label).to_int() }
  }
}
