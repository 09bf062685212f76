fn depth_of(leap: Leap?) -> Depth {
  match leap?.cycle {
    none => :absent
    some(Cycle { skip: none, .. }) => :cycle
    some(Cycle { keep: none, .. }) => :with_skip
    else => :with_keep
  }
}

// Building a puzzle tests each guard, so this shows that no number a player can choose will panic.
test "every puzzle is as its wolf describes it" {
  set_time_limit(120s)
  wolf = each(Wolf.all)
  for number in 1..=9999 {
    secret = Puzzle(wolf, number).calendar
    expect Set.of(secret.months).size == wolf.month_count()
    expect depth_of(secret.extra_days) == wolf.extra_days
    expect depth_of(secret.extra_month) == wolf.extra_month
    expect (secret.extra_days?.cycle.keep else 0) <= earliest_feast
  }
}

test "only the feast's own day is the feast" (wolf: Wolf, number: PuzzleNumber) {
  puzzle = Puzzle(wolf, number)
  expect puzzle.calendar.date_of(puzzle.days_left) == puzzle.feast
  expect puzzle.is_feast(puzzle.days_left)
  expect not puzzle.is_feast(puzzle.days_left - 1) and not puzzle.is_feast(puzzle.days_left + 1)
}
