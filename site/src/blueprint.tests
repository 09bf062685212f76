import ./rules/invention { AnyInvention, fen, invented, long_winded, tick_tock }
import ./rules/link { fen_numbers, forged }
import ./rules/names { AnyName }
import ./rules/wolf { regulars }

pub fn fen_blueprint() -> Blueprint {
  Blueprint {
    months: [
      MonthDraft { name: "Mud", days: "20" },
      MonthDraft { name: "Reed", days: "61" },
      MonthDraft { name: "Frost", days: "9" },
    ],
    extra_name: "Eel",
    extra_days: RuleDraft { days: "2", after: 1, period: "2", skip: "10", keep: "50" },
    extra_month: RuleDraft { days: "7", after: 0, period: "3", skip: "12" },
    feast_day: "5",
    feast_month: Month.extra,
    feast_year: "501",
    par: "12",
  }
}

fn fields_of(plan: Blueprint) -> List<DraftField> {
  var found: List<DraftField> = [:name(:extra), :feast_day, :feast_year, :par]
  for index in 0..plan.months.size {
    found.extend([:name(:ordinary(index)), :calendar(:month(index))])
  }

  for kind in RuleKind.all {
    found.extend(
      [CalendarField.length(kind), :period(kind), :skip(kind), :keep(kind)].map(
        part => DraftField.calendar(part)
      )
    )
  }

  found
}

fn marked(plan: Blueprint) -> List<DraftField> {
  fields_of(plan).filter(field => plan.problem(field) is not none)
}

test "the first draft is sound, and the Fen's gives the Fen, however it's spaced" {
  expect Blueprint().invention() is not none
  var plan = fen_blueprint()
  for field in fields_of(plan) { plan.text(field) = " {plan.text(field)} " }
  expect fen_blueprint().invention() == fen() and plan.invention() == fen()
}

test "a mistake marks its own field, and no other" {
  (field, text, problem) = each<(DraftField, Text, Problem)>(
    (:name(:ordinary(0)), "  ", :name(:blank)),
    (:name(:extra), "Thirteen long", :name(:too_long)),
    (:calendar(:month(1)), "100", :out_of_limits),
    (:calendar(:length(:extra_month)), "", :out_of_limits),
    (:calendar(:period(:extra_days)), "1", :out_of_limits),
    (:calendar(:skip(:extra_days)), "10,000", :out_of_limits),
    (:calendar(:keep(:extra_days)), "55", :misfit(Misfit { exception: 55, rule: 10 })),
    (:calendar(:skip(:extra_month)), "3", :misfit(Misfit { exception: 3, rule: 3 })),
    (:feast_day, "0", :out_of_limits),
    (:feast_year, "399", :out_of_limits),
    (:feast_year, "1,002", :out_of_limits),
    (:par, "0", :out_of_limits),
    (:par, "100", :out_of_limits),
  )
  var plan = fen_blueprint()
  plan.text(field) = text
  expect marked(plan) == [field] and plan.problem(field) == problem
  expect plan.missing_feast() is none and plan.invention() is none
}

test "removing a month leaves the leaps and the feast with their own, or with none" {
  var plan = Blueprint { ..fen_blueprint(), feast_month: Month.ordinary(2) }
  (removed, days_after, month_after, feast_month) = each<(Size, Size?, Size?, Month?)>(
    (0, 0, none, Month.ordinary(1)),
    (1, none, 0, Month.ordinary(1)),
    (2, 1, 0, none),
  )
  plan.remove_month(removed)
  expect plan.extra_days.after == days_after and plan.extra_month.after == month_after
  expect plan.feast_month == feast_month and plan.invention() is none

  // A new month doesn't take the old one's part.
  plan.add_month()
  expect plan.invention() is none
}

test "a new month has a name that isn't taken" {
  var plan = Blueprint { ..fen_blueprint(), extra_name: " MONTH 4" }
  plan.add_month()
  expect plan.months[3].name == "Month 5" and plan.invention() is not none
}

test "the workshop and a link take names just if each reads as something of its own" (
  drawn: [AnyName; 4],
) {
  places = [Month.ordinary(0), :ordinary(1), :ordinary(2), :extra]
  var plan = fen_blueprint()
  for index, name in drawn { plan.text(:name(places[index])) = name.typed() }
  for index, name in drawn {
    expected: Problem? = if name.is_blank() {
      :name(:blank)
    } else if drawn.count(other => other.plain() == name.plain()) > 1 {
      :name(:repeated)
    } else {
      none
    }

    expect plan.problem(:name(places[index])) == expected
  }

  expect (plan.invention() is none) == is_marked(plan)
  expect link.read(forged(fen_numbers, plan.names())) == plan.invention()
  if plan.invention() is some(made) {
    expect made.names.all() == drawn.map(name => Text(unicode.trim(name.typed())))
  }
}

test "a new month's name doesn't read as another's, however that was typed" (hidden: AnyName) {
  var plan = Blueprint { ..fen_blueprint(), extra_name: "Month {hidden.typed()}4" }
  plan.add_month()
  expect plan.months[3].name == if hidden.is_blank() { "Month 5" } else { "Month 4" }
}

fn is_marked(plan: Blueprint) -> Bool {
  not marked(plan).is_empty()
    or RuleKind.all.any(kind => plan.rule(kind).lacks_place())
    or plan.feast_month is none
    or plan.missing_feast() is not none
}

const texts: List<Text> = [
  "", " ", "0", "1", "2", "4", "12", "63", "99", "100", "500", "9,999", "10000", "x", "mud", "EEL",
]

type Edit = type_in(field: u8, text: u8) | add | remove(u8) | place(RuleKind, u8) | move_feast(u8?)

test "there's a puzzle just when nothing is marked, and any draft can be saved" (
  edits: List<Edit>,
) {
  var plan = fen_blueprint()
  for step in edits {
    (count, fields) = (plan.months.size, fields_of(plan))
    match step {
      :type_in(field, text) =>
        plan.text(fields[Int(field) % fields.size]) = texts[Int(text) % texts.size]
      :add => if count < 12 { plan.add_month() }
      :remove(index) => if count > 2 { plan.remove_month(Int(index) % count) }
      :place(kind, index) => plan.place_rule(kind, Int(index) % count)
      :move_feast(index) =>
        plan.feast_month = index.map(i => Month.ordinary(Int(i) % count)) else Month.extra
    }

    expect is_marked(plan) == (plan.invention() is none)
    expect json.try_decode<Blueprint>(json.encode(plan)) == plan
  }
}

pub fn lost(take played: Game) -> Game {
  played.break_seal()
  played.answer(1)
  played
}

fn copied(played: Game) -> Blueprint { copy_of(lost(played)) else panic("the game is over") }

test "there's no copy until the game is answered" {
  var played = each(Game(:cub, 1), Game(:grandmother, 9999), game.with_stranger(fen()))
  expect copy_of(played) is none
  played.make(:showed(played.puzzle().calendar))
  played.break_seal()
  expect copy_of(played) is none
  played.answer(each(1, played.puzzle().days_left))
  expect copy_of(played) is not none
}

test "a copy's unused rules are a new player's, and its extra month keeps its name" {
  expect copied(game.with_stranger(fen())) == fen_blueprint()
  expect regulars.map(wolf => copied(Game(wolf, 1)).extra_name)
    == ["Moon", "Moon", "Pudding", "Slumber"]
  plain = copied(game.with_stranger(tick_tock()))
  expect plain.extra_name == "Chime"
  expect plain.extra_days == RuleDraft { days: "1", after: 0 }
  expect plain.extra_month == RuleDraft { days: "10", after: 0 }
}

test "a copy of any numbered puzzle is that puzzle" {
  set_time_limit(120s)
  wolf = each(regulars)
  for number in 1..=9999 {
    (plan, secret) = (copied(Game(wolf, number)), puzzle.Puzzle(wolf, number))
    expect plan.invention() == invented(wolf.names(), wolf.par(), secret.calendar, secret.feast)
    expect not is_marked(plan)
  }
}

test "a copy of an invented puzzle is that puzzle, and can be saved" (drawn: AnyInvention) {
  for made in [drawn.build(), long_winded()] {
    plan = copied(game.with_stranger(made))
    expect plan.invention() == made and not is_marked(plan)
    expect json.try_decode<Blueprint>(json.encode(plan)) == plan
  }
}
