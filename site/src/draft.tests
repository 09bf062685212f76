import ./rules/invention { AnyInvention, fen, invented, long_winded, tick_tock }
import ./rules/link { fen_numbers, forged }
import ./rules/names { AnyName }
import ./rules/wolf { regulars }

pub fn fen_draft() -> Draft {
  Draft {
    months: [
      MonthDraft { name: "Mud", days: "20" },
      MonthDraft { name: "Reed", days: "61" },
      MonthDraft { name: "Frost", days: "9" },
    ],
    extra_name: "Eel",
    extra_days: RuleDraft { days: "2", after: 1, period: "2", skip: "10", keep: "50" },
    extra_month: RuleDraft { days: "7", after: 0, period: "3", skip: "12" },
    feast_day: "5",
    feast_month: Month.extra,
    feast_year: "501",
    par: "12",
  }
}

fn fields_of(draft: Draft) -> List<DraftField> {
  var found: List<DraftField> = [:name(:extra), :feast_day, :feast_year, :par]
  for index in 0..draft.months.size {
    found.extend([:name(:ordinary(index)), :calendar(:month(index))])
  }

  for kind in RuleKind.all {
    found.extend(
      [CalendarField.length(kind), :period(kind), :skip(kind), :keep(kind)].map(
        part => DraftField.calendar(part)
      )
    )
  }

  found
}

fn marked(draft: Draft) -> List<DraftField> {
  fields_of(draft).filter(field => draft.problem(field) is not none)
}

test "the first draft is sound, and the Fen's gives the Fen, however it's spaced" {
  expect Draft().invention() is not none
  var draft = fen_draft()
  for field in fields_of(draft) { draft.text(field) = " {draft.text(field)} " }
  expect fen_draft().invention() == fen() and draft.invention() == fen()
}

test "a mistake marks its own field, and no other" {
  (field, text, problem) = each<(DraftField, Text, Problem)>(
    (:name(:ordinary(0)), "  ", :name(:blank)),
    (:name(:extra), "Thirteen long", :name(:too_long)),
    (:calendar(:month(1)), "100", :out_of_limits),
    (:calendar(:length(:extra_month)), "", :out_of_limits),
    (:calendar(:period(:extra_days)), "1", :out_of_limits),
    (:calendar(:skip(:extra_days)), "10,000", :out_of_limits),
    (:calendar(:keep(:extra_days)), "55", :misfit(Misfit { exception: 55, rule: 10 })),
    (:calendar(:skip(:extra_month)), "3", :misfit(Misfit { exception: 3, rule: 3 })),
    (:feast_day, "0", :out_of_limits),
    (:feast_year, "399", :out_of_limits),
    (:feast_year, "1,002", :out_of_limits),
    (:par, "0", :out_of_limits),
    (:par, "100", :out_of_limits),
  )
  var draft = fen_draft()
  draft.text(field) = text
  expect marked(draft) == [field] and draft.problem(field) == problem
  expect draft.missing_feast() is none and draft.invention() is none
}

test "removing a month leaves the leaps and the feast with their own, or with none" {
  var draft = Draft { ..fen_draft(), feast_month: Month.ordinary(2) }
  (removed, days_after, month_after, feast_month) = each<(Size, Size?, Size?, Month?)>(
    (0, 0, none, Month.ordinary(1)),
    (1, none, 0, Month.ordinary(1)),
    (2, 1, 0, none),
  )
  draft.remove_month(removed)
  expect draft.extra_days.after == days_after and draft.extra_month.after == month_after
  expect draft.feast_month == feast_month and draft.invention() is none

  // A new month doesn't take the old one's part.
  draft.add_month()
  expect draft.invention() is none
}

test "a new month has a name that isn't taken" {
  var draft = Draft { ..fen_draft(), extra_name: " MONTH 4" }
  draft.add_month()
  expect draft.months[3].name == "Month 5" and draft.invention() is not none
}

test "the workshop and a link take names just if each reads as something of its own" (
  drawn: [AnyName; 4],
) {
  places = [Month.ordinary(0), :ordinary(1), :ordinary(2), :extra]
  var draft = fen_draft()
  for index, name in drawn { draft.text(:name(places[index])) = name.typed() }
  for index, name in drawn {
    expected: Problem? = if name.is_blank() {
      :name(:blank)
    } else if drawn.count(other => other.plain() == name.plain()) > 1 {
      :name(:repeated)
    } else {
      none
    }

    expect draft.problem(:name(places[index])) == expected
  }

  expect (draft.invention() is none) == is_marked(draft)
  expect link.read(forged(fen_numbers, draft.names())) == draft.invention()
  if draft.invention() is some(made) {
    expect made.names.all() == drawn.map(name => Text(unicode.trim(name.typed())))
  }
}

test "a new month's name doesn't read as another's, however that was typed" (hidden: AnyName) {
  var draft = Draft { ..fen_draft(), extra_name: "Month {hidden.typed()}4" }
  draft.add_month()
  expect draft.months[3].name == if hidden.is_blank() { "Month 5" } else { "Month 4" }
}

fn is_marked(draft: Draft) -> Bool {
  not marked(draft).is_empty()
    or RuleKind.all.any(kind => draft.rule(kind).lacks_place())
    or draft.feast_month is none
    or draft.missing_feast() is not none
}

const texts: List<Text> = [
  "", " ", "0", "1", "2", "4", "12", "63", "99", "100", "500", "9,999", "10000", "x", "mud", "EEL",
]

type Edit = type_in(field: u8, text: u8) | add | remove(u8) | place(RuleKind, u8) | move_feast(u8?)

test "there's a puzzle just when nothing is marked, and any draft can be saved" (
  edits: List<Edit>,
) {
  var draft = fen_draft()
  for step in edits {
    (count, fields) = (draft.months.size, fields_of(draft))
    match step {
      :type_in(field, text) =>
        draft.text(fields[Int(field) % fields.size]) = texts[Int(text) % texts.size]
      :add => if count < 12 { draft.add_month() }
      :remove(index) => if count > 2 { draft.remove_month(Int(index) % count) }
      :place(kind, index) => draft.place_rule(kind, Int(index) % count)
      :move_feast(index) =>
        draft.feast_month = index.map(i => Month.ordinary(Int(i) % count)) else Month.extra
    }

    expect is_marked(draft) == (draft.invention() is none)
    expect json.try_decode<Draft>(json.encode(draft)) == draft
  }
}

pub fn lost(take played: Game) -> Game {
  played.break_seal()
  played.answer(1)
  played
}

fn copied(played: Game) -> Draft { copy_of(lost(played)) else panic("the game is over") }

test "there's no copy until the game is answered" {
  var played = each(Game(:cub, 1), Game(:grandmother, 9999), game.with_stranger(fen()))
  expect copy_of(played) is none
  played.make(:showed(played.puzzle().calendar))
  played.break_seal()
  expect copy_of(played) is none
  played.answer(each(1, played.puzzle().days_left))
  expect copy_of(played) is not none
}

test "a copy's unused rules are a new player's, and its extra month keeps its name" {
  expect copied(game.with_stranger(fen())) == fen_draft()
  expect regulars.map(wolf => copied(Game(wolf, 1)).extra_name)
    == ["Moon", "Moon", "Pudding", "Slumber"]
  plain = copied(game.with_stranger(tick_tock()))
  expect plain.extra_name == "Chime"
  expect plain.extra_days == RuleDraft { days: "1", after: 0 }
  expect plain.extra_month == RuleDraft { days: "10", after: 0 }
}

test "a copy of any numbered puzzle is that puzzle" {
  set_time_limit(120s)
  wolf = each(regulars)
  for number in 1..=9999 {
    (draft, secret) = (copied(Game(wolf, number)), puzzle.Puzzle(wolf, number))
    expect draft.invention() == invented(wolf.names(), wolf.par(), secret.calendar, secret.feast)
    expect not is_marked(draft)
  }
}

test "a copy of an invented puzzle is that puzzle, and can be saved" (drawn: AnyInvention) {
  for made in [drawn.build(), long_winded()] {
    draft = copied(game.with_stranger(made))
    expect draft.invention() == made and not is_marked(draft)
    expect json.try_decode<Draft>(json.encode(draft)) == draft
  }
}
