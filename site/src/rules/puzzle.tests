import codec
import sha256 { Sha256 }
import ./wolf { Wolf, regulars }

fn depth_of(leap: Leap?) -> Depth {
  match leap?.cycle {
    none => :absent
    some(Cycle { skip: none, .. }) => :cycle
    some(Cycle { keep: none, .. }) => :with_skip
    else => :with_keep
  }
}

// Building a puzzle tests each guard, so this shows that no number a player can choose will panic.
test "every puzzle is as its wolf describes it" {
  set_time_limit(120s)
  wolf = each(regulars)
  for number in 1..=9999 {
    secret = Puzzle(wolf, number).calendar
    expect Set.of(secret.months).size == wolf.month_count()
    expect depth_of(secret.extra_days) == wolf.extra_days
    expect depth_of(secret.extra_month) == wolf.extra_month
    expect (secret.extra_days?.cycle.keep else 0) <= earliest_feast
  }
}

test "only the feast's own day is the feast" (wolf: Regular, number: PuzzleNumber) {
  puzzle = Puzzle(wolf, number)
  expect puzzle.calendar.date_of(puzzle.days_left) == puzzle.feast
  expect puzzle.is_feast(puzzle.days_left)
  expect not puzzle.is_feast(puzzle.days_left - 1) and not puzzle.is_feast(puzzle.days_left + 1)
}

fn spell_leap(leap: Leap?) -> Text {
  rule = leap else return "none"
  Cycle { period, skip, keep } = rule.cycle
  "{rule.days} after {rule.after} every {period}/{skip else 0}/{keep else 0}"
}

// This has its own spelling, so that rewording the page or renaming a field doesn't change it.
fn spell(puzzle: Puzzle) -> Text {
  (secret, feast) = (puzzle.calendar, puzzle.feast)
  month = if feast.month is :ordinary(index) { "{index}" } else { "extra" }
  [
    secret.months.map(days => "{days}").join(" "),
    spell_leap(secret.extra_days),
    spell_leap(secret.extra_month),
    "day {feast.day} of {month} in {feast.year}",
    "{puzzle.days_left}",
  ].join(", ")
}

// A saved game keeps only its wolf and its number, and friends swap numbers. So if this fails,
// don't record the new fingerprint: that would change the answer to games that are under way. A new
// way of inventing puzzles needs new wolves or new numbers.
test "every number still gives the calendar and the feast that it always has" {
  set_time_limit(120s)
  (wolf, fingerprint) = each(
    (Wolf.cub, "f626cfa39d160dea"),
    (Wolf.grizzle, "fe19d5091285b68e"),
    (Wolf.countess, "9b6622fe80742410"),
    (Wolf.grandmother, "8c12f5e77210aa7a"),
  )

  var hash = Sha256()
  for number in 1..=9999 { hash.add("{spell(Puzzle(wolf, number))}\n") }
  expect codec.hex(hash.digest()[..8]) == fingerprint
}

// These show what has changed, where a fingerprint can't.
test "each wolf's last puzzle is as it was" {
  expect regulars.map(wolf => spell(Puzzle(wolf, 9999))) == [
    "33 24 30 28, 1 after 1 every 6/0/0, none, day 20 of 0 in 540, 62093",
    "24 31 29 26 35, 3 after 2 every 4/44/0, none, day 1 of 3 in 428, 62293",
    "35 21 23 38 34 26, none, 15 after 0 every 7/42/0, day 13 of 1 in 826, 147557",
    "20 28 42 38 37 41 22, 2 after 2 every 4/20/80, 15 after 0 every 5/25/0, day 41 of 5 in 405, 93464",
  ]
}
